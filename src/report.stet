// Words an assembly for the registrar.
import printf
import ./assembly { Assembly }
import ./finds { Percent }
import ./groups { Link }
import ./layers { linked_layers }
import ./resemblance { Objection, Resemblance }
import ./vessel { Vessel }

pub fn report(assembly: Assembly) -> Text {
  [
    section("Vessels", vessel_lines(assembly)),
    section("Unjoined fragments", unjoined_lines(assembly)),
    section("Resemblances between groups", resemblance_lines(assembly)),
    section("Contradictions", contradiction_lines(assembly)),
    section("Layers linked by joins", layer_lines(assembly)),
  ].join("\n")
}

// A clay or a layer can have any name, even one with a line break, so each line is made safe.
fn section(title: Str, lines: [Text]) -> Text {
  var text = "{title}\n"
  for line in lines { text.add("  {printf.replace_control_chars(line)}\n") }
  if lines.is_empty() { text.add("  none\n") }
  text
}

fn vessel_lines(assembly: Assembly) -> List<Text> {
  var lines = List<Text>()
  for vessel in assembly.vessels {
    if vessel.is_unjoined() { continue }
    fragments = vessel.members.map(member => "{assembly.finds[member].fragment}")
    lines.push("{marked_name(assembly, vessel)}: {details(vessel)}")
    lines.push("  {fragments.join(", ")}")
  }

  lines
}

fn unjoined_lines(assembly: Assembly) -> List<Text> {
  assembly.vessels
    .filter(vessel => vessel.is_unjoined())
    .map(vessel => "{name(assembly, vessel)}: {details(vessel)}")
}

fn resemblance_lines(assembly: Assembly) -> List<Text> {
  assembly.resemblances.map(each => { "{described(assembly, each)}{mark(each.is_contradicted())}" })
}

fn described(assembly: Assembly, resemblance: Resemblance) -> Text {
  left = name(assembly, assembly.vessels[resemblance.left])
  right = name(assembly, assembly.vessels[resemblance.right])
  "{left} may belong with {right}, by {cited(assembly, resemblance.link)}"
}

fn contradiction_lines(assembly: Assembly) -> List<Text> {
  var lines = List<Text>()
  for vessel in assembly.vessels {
    if vessel.is_flagged() { lines.append(flag_lines(assembly, vessel)) }
  }

  for resemblance in assembly.resemblances {
    if resemblance.is_contradicted() { lines.push(described(assembly, resemblance)) }
    for objection in resemblance.objections { lines.push("  but {reason(assembly, objection)}") }
  }

  for entry in assembly.stray_retractions {
    lines.push("line {entry.line} retracts {entry.statement}, which no earlier line says")
  }

  lines
}

fn flag_lines(assembly: Assembly, vessel: Vessel) -> List<Text> {
  members = vessel.members.map(member => assembly.finds[member])
  var lines: List<Text> = [name(assembly, vessel)]
  if vessel.has_excess_rim() {
    shares =
      members.filter(find => find.rim > 0).map(find => "{find.fragment} has {percent(find.rim)}")
    lines.push("  has more than one full rim, {percent(vessel.rim)}: {shares.join(", ")}")
  }

  if vessel.mixes_clays() {
    clays = members.filter_map(find => find.clay.map(clay => "{find.fragment} is {clay}"))
    lines.push("  mixes clays: {clays.join(", ")}")
  }

  for link in vessel.exclusions {
    lines.push("  has fragments that can't share a pot, by {cited(assembly, link)}")
  }

  lines.push("  was formed by")
  for link in vessel.joins { lines.push("    {cited(assembly, link)}") }
  lines
}

fn reason(assembly: Assembly, objection: Objection) -> Text {
  match objection {
    :excess_rim(rim) => "together they have more than one full rim, {percent(rim)}"
    :different_clay => "their clays differ"
    :excluded(link) => "they can't share a pot, by {cited(assembly, link)}"
  }
}

fn layer_lines(assembly: Assembly) -> List<Text> {
  linked_layers(assembly.vessels).map(linked => {
    names = linked.vessels.map(position => marked_name(assembly, assembly.vessels[position]))
    "{labeled("layer", linked.layers)}: {names.join(", ")}"
  })
}

// This gives the statement and not its whole line, part of which may have been retracted.
fn cited(assembly: Assembly, link: Link) -> Text { "line {link.line}: {assembly.statement(link)}" }

fn mark(is_flagged: Bool) -> Str {
  if is_flagged { " (flagged)" } else { "" }
}

fn marked_name(assembly: Assembly, vessel: Vessel) -> Text {
  "{name(assembly, vessel)}{mark(vessel.is_flagged())}"
}

// A vessel is named after its first fragment, so that other vessels' notes never rename it.
fn name(assembly: Assembly, vessel: Vessel) -> Text {
  first = assembly.finds[vessel.members[0]].fragment
  if vessel.is_unjoined() { "fragment {first}" } else { "vessel {first}" }
}

fn details(vessel: Vessel) -> Text {
  "rim {percent(vessel.rim)}; {labeled("clay", vessel.clays)}; {labeled("layer", vessel.layers)}"
}

fn labeled(label: Str, names: [Text]) -> Text {
  match names {
    [] => "{label} unknown"
    [only] => "{label} {only}"
    else => "{label}s {names.join(", ")}"
  }
}

fn percent(share: Percent) -> Text { "{share.text().without_trailing_zeros()}%" }
