// Whole reports on the digs that model.tests generates.
import server/scenarios { CommandResult, run_command }
import /src/assembly { Assembly }
import /src/census { Census }
import /src/finds_list { read_finds }
import /src/main { with_files }
import /src/model { Dig, Line, Sign }
import /src/notebook { Notebook }
import /src/pot_report { pot_report }
import /src/vessel_report { vessel_report }
import /src/wording { Report }

fn reported(report: (Text, Bool)) -> CommandResult {
  (stdout, has_faults) = report
  CommandResult { exit_code: if has_faults { 1 } else { 0 }, stdout }
}

// Compares each report that can be asked for. Only `vessels` takes a minimum.
fn expect_model_reports(dig: Dig, minimum: Int? = none) {
  option = if minimum is some(least) { " --min-fragments {least}" } else { "" }
  with_files(dig.finds(), dig.notes(), () => {
    expect run_command("vessels finds notes{option}") == reported(dig.report(minimum))
    if minimum is none {
      expect run_command("pots finds notes") == reported(dig.pot_report())
    }
  })
}

test "both reports match the model's on a small dig" (dig: Dig) with scenarios {
  expect_model_reports(dig)
}

test "both reports match the model's on a busy dig" (seed: Int) with scenarios {
  expect_model_reports(Dig.random(seed, 20))
}

test "both reports match the model's on hundreds of fragments" with scenarios {
  expect_model_reports(Dig.random(each(1, 2), 400))
}

test "both reports match the model's on a dig with many probable pots" (seed: Int) with scenarios {
  expect_model_reports(Dig.season(seed, 20))
}

test "both reports match the model's on a whole season" with scenarios {
  dig = Dig.season(each(1, 2), 400)
  (text, _) = dig.pot_report()
  expect text.count("\n  pot ") >= 10 and text.count("\n  chain ") >= 10
  expect_model_reports(dig)
}

type SmallMinimum = Int where 1 <= it <= 6

test "with a minimum, vessels matches the model on a small dig" (dig: Dig, minimum: SmallMinimum)
    with scenarios {
  expect_model_reports(dig, minimum)
}

test "with a minimum, vessels matches the model on a busy dig" (seed: Int, minimum: SmallMinimum)
    with scenarios {
  expect_model_reports(Dig.random(seed, 20), minimum)
}

test "with a minimum, vessels matches the model on a whole season" with scenarios {
  expect_model_reports(Dig.season(1, 400), each(1, 2, 3, 4, 1_000_000))
}

fn both_reports_on(dig: Dig, notes: Str) -> (Report, Report) {
  assembly = Assembly.of(read_finds(dig.finds()), Notebook.read(notes).entries())
  (vessel_report(assembly, minimum: none), pot_report(Census.of(assembly)))
}

// Makes a statement before the dig's other notes, and retracts it after them.
fn expect_no_trace(dig: Dig, start: u16, sign: Sign, step: u16) {
  line = Line { is_retraction: false, start, steps: [(sign, step)], has_comment: false }
  slip = dig.said_in(line, 1)[0]
  others = Dig {
    ..dig,
    lines: dig.lines.filter(other => not dig.said_in(other, 1).any(said => said.is_like(slip))),
  }.notes()

  expect both_reports_on(dig, "{slip.statement()}\n{others}retract {slip.statement()}")
    == both_reports_on(dig, "\n{others}")
}

test "a retracted join of any two fragments leaves no trace" (dig: Dig, start: u16, step: u16) {
  expect_no_trace(dig, start, :joins, step)
}

test "a retracted statement leaves no trace among many pots" (seed: Int, start: u16, sign: Sign) {
  expect_no_trace(Dig.season(seed, 12), start, sign, 0)
}
