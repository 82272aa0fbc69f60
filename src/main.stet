// potsherd vessels [--min-fragments N] FINDS NOTES
// potsherd pots FINDS NOTES
// potsherd expand NOTES
import cli
import io
import system
import ./assembly { Assembly }
import ./census { Census }
import ./finds_list { read_finds }
import ./notebook { Notebook }
import ./pot_report { pot_report }
import ./refusal { Refusal }
import ./selection { Minimum, shows_contradiction }
import ./vessel_report { vessel_report }
import ./wording { Report }

// Reads pottery mending notes, and gathers the fragments into vessels.
type Command =
  // list vessels, contradictions and linked layers
  | vessels(finds: cli.File, notes: cli.File, Options)
  | pots(finds: cli.File, notes: cli.File)  // count the pots by layer and clay
  | expand(notes: cli.File)                 // list what each note says in full

data Options {
  min_fragments: Minimum?,  // leave out the groups that have fewer than N fragments
}

Command is cli.Cli
Options is cli.Cli { min_fragments as "--min-fragments N" }

fn read_text(file: cli.File) -> Text {
  claim if succeeds {
    any io.read_text(path, _) returned text { path == file.path() and text == result }
  }

  io.read_text(file.path()) catch e { fail Refusal { cause: :bad_input, messages: ["{e}"] } }
}

fn read_assembly(finds: cli.File, notes: cli.File) -> Assembly {
  entries = Notebook.read(read_text(notes)).entries()
  Assembly.of(read_finds(read_text(finds)), entries)
}

fn print(text: Str) {
  io.write_stdout(text) catch e {
    fail Refusal { cause: :lost_output, messages: ["the output is incomplete: {e}"] }
  }
}

// Returns the exit code.
fn print_report(report: Report) -> u8 {
  print(report.text)
  if report.has_faults { 1 } else { 0 }
}

spec fn notes_file(command: Command) -> cli.File {
  match command {
    :vessels(_, notes, _) | :pots(_, notes) | :expand(notes) => notes
  }
}

fn run(command: Command) -> u8 {
  // The notes and the finds are all that the named files hold.
  claim before Notebook.read(text) {
    any read_text(file) returned contents { contents == text and file == notes_file(command) }
  }

  claim before read_finds(text) {
    any read_text(file) returned contents {
      contents == text and command is :vessels(finds, _, _) | :pots(finds, _) and file == finds
    }
  }

  // Nothing is printed until the readers have agreed, and all that they read is assembled.
  claim before io.write_stdout(_) { Notebook.read returned _ }
  claim never uses Stdout except [io.write_stdout]
  claim before Assembly.of(finds, entries) {
    (any read_finds(_) returned listed { listed == finds })
      and any Notebook.read(_) returned notebook { notebook.entries() == entries }
  }

  // **The whole report is printed,** and the exit code says whether it has a contradiction.
  claim if succeeds and command is :vessels(_, _, options) {
    any Assembly.of(_, _) returned assembly {
      io.printed() == vessel_report(assembly, options.min_fragments).text.bytes
        and result == Int(shows_contradiction(assembly, options.min_fragments))
    }
  }

  claim if succeeds and command is :pots(_, _) {
    any Assembly.of(_, _) returned assembly {
      any Census.of(_) returned census {
        census.assembly == assembly
          and io.printed() == pot_report(census).text.bytes
          and result == Int(census.has_doubtful_chain() or shows_contradiction(assembly, none))
      }
    }
  }

  match command {
    :vessels(finds, notes, options) =>
      print_report(vessel_report(read_assembly(finds, notes), options.min_fragments))
    :pots(finds, notes) => print_report(pot_report(Census.of(read_assembly(finds, notes))))
    :expand(notes) => {
      print(Notebook.read(read_text(notes)).expanded())
      0
    }
  }
}

fn main() -> u8 {
  // If an option could be repeated, only its last value would be checked.
  command = cli.read<Command>("potsherd", reject_repeats: true) catch e { return cli.report(e) }
  run(command) catch refusal {
    for message in refusal.messages {
      _ = io.report(refusal.cause.exit_code, "potsherd: {system.unquoted_line(message)}")
    }

    refusal.cause.exit_code
  }
}
