// potsherd vessels FINDS NOTES
// potsherd expand NOTES
import cli
import io
import system
import ./assembly { Assembly }
import ./finds { read_finds }
import ./notebook { Notebook }
import ./refusal { Refusal }
import ./report { report }

// Reads pottery mending notes, and gathers the fragments into vessels.
type Command =
  | vessels(finds: cli.File, notes: cli.File)  // list vessels, contradictions and linked layers
  | expand(notes: cli.File)                    // list what each note says in full

Command is cli.Cli

fn read_text(file: cli.File) -> Text {
  io.read_text(file.path()) catch e { fail Refusal { cause: :bad_input, messages: ["{e}"] } }
}

fn print(text: Str) {
  io.write_stdout(text) catch e {
    fail Refusal { cause: :lost_output, messages: ["the output is incomplete: {e}"] }
  }
}

fn run(command: Command) -> u8 {
  match command {
    :vessels(finds, notes) => {
      entries = Notebook.read(read_text(notes)).entries()
      assembly = Assembly.of(read_finds(read_text(finds)), entries)
      print(report(assembly))
      if assembly.has_contradictions() { return 1 }
    }
    :expand(notes) => print(Notebook.read(read_text(notes)).expanded())
  }

  0
}

fn main() -> u8 {
  command = cli.read<Command>("potsherd") catch e { return cli.report(e) }
  run(command) catch refusal {
    for message in refusal.messages {
      _ = io.report(refusal.cause.exit_code, "potsherd: {system.unquoted_line(message)}")
    }

    refusal.cause.exit_code
  }
}
