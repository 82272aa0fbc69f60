// Words an assembly for the registrar.
import printf
import ./assembly { Assembly }
import ./find { Find, Percent }
import ./groups { Link }
import ./layers { linked_layers }
import ./resemblance { Objection, Resemblance }
import ./selection {
  Minimum, left_out, no_minimum, remains, shown_resemblances, shows_contradiction,
}
import ./vessel { Vessel }

pub fn report(assembly: Assembly, min_fragments: Minimum? = none) -> Text {
  // **Nothing is cut.** It's these five sections, whole, and a sixth just if there's a minimum.
  spec least = min_fragments else no_minimum
  claim result.bytes
    == printed("Vessels", vessel_lines(assembly, least))
      + ['\n']
      + printed("Unjoined fragments", unjoined_lines(assembly, least))
      + ['\n']
      + printed("Resemblances between groups", resemblance_lines(assembly, least))
      + ['\n']
      + printed("Contradictions", contradiction_lines(assembly, least))
      + ['\n']
      + printed("Layers linked by joins", layer_lines(assembly, least))
      + if min_fragments is none {
        []
      } else {
        ['\n'] + printed("Left out", left_out_lines(assembly, least))
      }

  minimum = min_fragments else no_minimum
  var sections: List<Text> = [
    section("Vessels", vessel_lines(assembly, minimum)),
    section("Unjoined fragments", unjoined_lines(assembly, minimum)),
    section("Resemblances between groups", resemblance_lines(assembly, minimum)),
    section("Contradictions", contradiction_lines(assembly, minimum)),
    section("Layers linked by joins", layer_lines(assembly, minimum)),
  ]

  if min_fragments is not none {
    sections.push(section("Left out", left_out_lines(assembly, minimum)))
  }

  sections.join("\n")
}

pub spec fn printed(title: Str, lines: [Text]) -> [u8] {
  if lines.size == 0 { return "{title}\n  none\n".bytes }
  "{title}\n".bytes + lines.flat_map(line => "  {printf.replace_control_chars(line)}\n".bytes)
}

// A clay's or a layer's name may have control characters, so each line is made safe.
pub fn section(title: Str, lines: [Text]) -> Text {
  claim result.bytes == printed(title, lines)

  var text = "{title}\n"
  for line in lines { text.add("  {printf.replace_control_chars(line)}\n") }
  if lines.is_empty() { text.add("  none\n") }
  text
}

spec fn written(member: Size, finds: [Find]) -> [u8] {
  find = finds.get(member) else return []
  signed_decimal(find.fragment.bag) + ['.'] + signed_decimal(find.fragment.piece)
}

fn vessel_lines(assembly: Assembly, minimum: Minimum) -> List<Text> {
  // **Every joined fragment that remains is printed once.** A vessel has a heading, and a line of
  // its members.
  spec joined = assembly.vessels.filter(vessel => vessel.members.size >= max(2, minimum))
  claim result.size == 2 * joined.size
  claim every at, vessel in joined {
    heads(result[2 * at], vessel, assembly.finds)
      and lists(result[2 * at + 1], vessel, assembly.finds)
  }

  // **It reads as in the full report,** since the minimum has no part in its heading.
  claim every at, vessel in joined { result[2 * at] == heading(assembly, vessel) }

  var lines = List<Text>()
  for at, vessel in assembly.vessels {
    spec done = assembly.vessels[..at].filter(each => each.members.size >= max(2, minimum))

    invariant lines.size == 2 * done.size

    if vessel.is_unjoined() or not remains(vessel, minimum) { continue }
    lines.push(heading(assembly, vessel))
    lines.push(member_line(assembly, vessel))
  }

  lines
}

spec fn heads(line: [u8], vessel: Vessel, finds: [Find]) -> Bool {
  opaque
  first = vessel.members.first() else return false
  line.starts_with(
    "vessel ".bytes
      + written(first, finds)
      + if vessel.is_flagged() { " (flagged): ".bytes } else { ": ".bytes }
  )
}

spec fn lists(line: [u8], vessel: Vessel, finds: [Find]) -> Bool {
  opaque
  line == "  ".bytes + vessel.members.map(member => written(member, finds)).join(", ")
}

fn heading(assembly: Assembly, vessel: Vessel) -> Text {
  claim vessel.members.size == 1 or heads(result, vessel, assembly.finds)

  "{marked_name(assembly, vessel)}: {details(vessel)}"
}

fn member_line(assembly: Assembly, vessel: Vessel) -> Text {
  claim lists(result, vessel, assembly.finds)

  fragments = vessel.members.map(member => "{assembly.finds[member].fragment}")
  "  {fragments.join(", ")}"
}

fn unjoined_lines(assembly: Assembly, minimum: Minimum) -> List<Text> {
  // **Every other fragment that remains is printed once,** on a line of its own.
  spec alone = assembly.vessels.filter(vessel => vessel.members.size == 1 and minimum == 1)
  claim result.size == alone.size
  claim every at, vessel in alone {
    result[at].bytes.starts_with(
      "fragment ".bytes + written(vessel.members[0], assembly.finds) + ": ".bytes
    )
  }

  assembly.vessels
    .filter(vessel => vessel.is_unjoined() and remains(vessel, minimum))
    .map(vessel => "{name(assembly, vessel)}: {details(vessel)}")
}

fn resemblance_lines(assembly: Assembly, minimum: Minimum) -> List<Text> {
  shown_resemblances(assembly, minimum)
    .map(each => { "{described(assembly, each)}{mark(each.is_contradicted())}" })
}

fn described(assembly: Assembly, resemblance: Resemblance) -> Text {
  left = name(assembly, assembly.vessels[resemblance.left])
  right = name(assembly, assembly.vessels[resemblance.right])
  "{left} may belong with {right}, by {cited(assembly, resemblance.link)}"
}

pub fn contradiction_lines(assembly: Assembly, minimum: Minimum) -> List<Text> {
  // **Every flag is explained,** however small its vessel is, and the section is empty only if
  // there's no contradiction to show.
  spec explained = assembly.vessels
    .filter(vessel => vessel.is_flagged())
    .flat_map(vessel => flag_lines(assembly, vessel))
  claim explained.is_prefix_of(result)
  claim result.is_empty() != shows_contradiction(assembly, minimum)

  var lines = assembly.vessels
    .filter(vessel => vessel.is_flagged())
    .flat_map(vessel => flag_lines(assembly, vessel))
  resemblances = shown_resemblances(assembly, minimum)
  for at, resemblance in resemblances {
    invariant explained.is_prefix_of(lines)
    invariant (lines.size > 0)
      == (explained.size > 0 or resemblances[..at].any(each => each.objections.size > 0))

    if resemblance.is_contradicted() { lines.push(described(assembly, resemblance)) }
    for objection in resemblance.objections { lines.push("  but {reason(assembly, objection)}") }
  }

  for entry in assembly.stray_retractions {
    lines.push("line {entry.line} retracts {entry.statement}, which no earlier line says")
  }

  lines
}

fn flag_lines(assembly: Assembly, vessel: Vessel) -> List<Text> {
  // **With its notes.** It names the vessel, and ends by citing each of its joins.
  claim result.size >= vessel.joins.size + 2 and result[0] == name(assembly, vessel)
  claim every at, link in vessel.joins {
    result[result.size - vessel.joins.size + at].bytes
      == "    ".bytes + citation(link, assembly.finds)
  }

  claim if vessel.rim.units > 100_00 { result[1].bytes.starts_with("  has more than one full rim") }

  members = vessel.members.map(member => assembly.finds[member])
  var lines: List<Text> = [name(assembly, vessel)]
  if vessel.has_excess_rim() {
    shares =
      members.filter(find => find.rim > 0).map(find => "{find.fragment} has {percent(find.rim)}")
    lines.push("  has more than one full rim, {percent(vessel.rim)}: {shares.join(", ")}")
  }

  if vessel.mixes_clays() {
    clays = members.filter_map(
      find => find.clay.map(clay => "{find.fragment} is {quoted_if_needed(clay)}")
    )
    lines.push("  mixes clays: {clays.join(", ")}")
  }

  for link in vessel.exclusions {
    lines.push("  has fragments that can't share a pot, by {cited(assembly, link)}")
  }

  lines.push("  was formed by")
  lines + vessel.joins.map(link => "    {cited(assembly, link)}")
}

fn reason(assembly: Assembly, objection: Objection) -> Text {
  match objection {
    :excess_rim(rim) => "together they have more than one full rim, {percent(rim)}"
    :different_clay => "their clays differ"
    :excluded(link) => "they can't share a pot, by {cited(assembly, link)}"
  }
}

fn layer_lines(assembly: Assembly, minimum: Minimum) -> List<Text> {
  linked_layers(assembly.vessels, minimum).map(linked => {
    names = linked.vessels.map(position => marked_name(assembly, assembly.vessels[position]))
    "{labeled("layer", linked.layers)}: {names.join(", ")}"
  })
}

fn left_out_lines(assembly: Assembly, minimum: Minimum) -> List<Text> {
  claim result.is_empty() == every vessel in assembly.vessels { vessel.members.size >= minimum }

  small = left_out(assembly, minimum)
  if small.groups == 0 { return [] }
  ["groups {small.groups}; fragments {small.fragments}; rim {percent(small.rim)}"]
}

spec fn citation(link: Link, finds: [Find]) -> [u8] {
  opaque
  sign = match link.relation {
    :joins => " + "
    :resembles => " ~ "
    :excludes => " ! "
  }

  "line ".bytes
    + signed_decimal(link.line)
    + ": ".bytes
    + written(link.left, finds)
    + sign.bytes
    + written(link.right, finds)
}

// This gives the statement and not its whole line, part of which may have been retracted.
pub fn cited(assembly: Assembly, link: Link) -> Text {
  claim result.bytes == citation(link, assembly.finds)

  "line {link.line}: {assembly.statement(link)}"
}

fn mark(is_flagged: Bool) -> Str {
  if is_flagged { " (flagged)" } else { "" }
}

pub fn marked_name(assembly: Assembly, vessel: Vessel) -> Text {
  "{name(assembly, vessel)}{mark(vessel.is_flagged())}"
}

// A vessel is named after its first fragment, so that other vessels' notes never rename it.
fn name(assembly: Assembly, vessel: Vessel) -> Text {
  first = assembly.finds[vessel.members[0]].fragment
  if vessel.is_unjoined() { "fragment {first}" } else { "vessel {first}" }
}

pub fn details(vessel: Vessel) -> Text {
  "rim {percent(vessel.rim)}; {labeled("clay", vessel.clays)}; {labeled("layer", vessel.layers)}"
}

fn labeled(label: Str, names: [Text]) -> Text {
  match names {
    [] => "{label} unknown"
    [only] => "{label} {quoted_if_needed(only)}"
    else => "{label}s {names.map(each => quoted_if_needed(each)).join(", ")}"
  }
}

// A report divides its lists with commas and semicolons, so a layer or clay that has one is quoted.
// So is one that would seem to open a quote.
pub fn quoted_if_needed(text: Str) -> Text {
  if not (text.has(',') or text.has(';') or text.starts_with(`"`)) { return text }
  "\"{text.replace(`"`, `""`)}\""
}

pub fn percent(share: Percent) -> Text { "{share.text().without_trailing_zeros()}%" }
