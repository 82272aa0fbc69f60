// Words an assembly for the registrar.
import printf
import ./assembly { Assembly }
import ./finds { Percent }
import ./vessel { Vessel }

pub fn report(assembly: Assembly) -> Text {
  [
    section("Vessels", vessel_lines(assembly)),
    section("Unjoined fragments", unjoined_lines(assembly)),
  ].join("\n")
}

// A clay or a layer can have any name, even one with a line break, so each line is made safe.
fn section(title: Str, lines: [Text]) -> Text {
  var text = "{title}\n"
  for line in lines { text.add("  {printf.replace_control_chars(line)}\n") }
  if lines.is_empty() { text.add("  none\n") }
  text
}

fn vessel_lines(assembly: Assembly) -> List<Text> {
  var lines = List<Text>()
  for vessel in assembly.vessels {
    if vessel.is_unjoined() { continue }
    fragments = vessel.members.map(member => "{assembly.finds[member].fragment}")
    lines.push("{name(assembly, vessel)}: {details(vessel)}")
    lines.push("  {fragments.join(", ")}")
  }

  lines
}

fn unjoined_lines(assembly: Assembly) -> List<Text> {
  assembly.vessels
    .filter(vessel => vessel.is_unjoined())
    .map(vessel => "{name(assembly, vessel)}: {details(vessel)}")
}

// A vessel is named after its first fragment, so that other vessels' notes never rename it.
fn name(assembly: Assembly, vessel: Vessel) -> Text {
  first = assembly.finds[vessel.members[0]].fragment
  if vessel.is_unjoined() { "fragment {first}" } else { "vessel {first}" }
}

fn details(vessel: Vessel) -> Text {
  "rim {percent(vessel.rim)}; {labeled("clay", vessel.clays)}; {labeled("layer", vessel.layers)}"
}

fn labeled(label: Str, names: [Text]) -> Text {
  match names {
    [] => "{label} unknown"
    [only] => "{label} {only}"
    else => "{label}s {names.join(", ")}"
  }
}

fn percent(share: Percent) -> Text { "{share.text().without_trailing_zeros()}%" }
