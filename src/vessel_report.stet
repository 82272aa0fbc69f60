// The report that `vessels` prints.
import ./assembly { Assembly }
import ./faults { contradiction_lines }
import ./find { Find }
import ./layers { linked_layers }
import ./selection { Minimum, is_large, left_out, remains, shown_resemblances, shows_contradiction }
import ./vessel { Vessel }
import ./wording {
  Report, described, details, group_name, labeled, mark, marked_name, percent, printed, section,
  written,
}

pub fn vessel_report(assembly: Assembly, minimum: Minimum?) -> Report {
  // **Nothing is cut.** It's these five sections, whole, and a sixth just if there's a minimum.
  claim result.text.bytes
    == printed("Vessels", vessel_lines(assembly, minimum))
      + ['\n']
      + printed("Unjoined fragments", unjoined_lines(assembly, minimum))
      + ['\n']
      + printed("Resemblances between groups", resemblance_lines(assembly, minimum))
      + ['\n']
      + printed("Contradictions", contradiction_lines(assembly, minimum))
      + ['\n']
      + printed("Layers linked by joins", layer_lines(assembly, minimum))
      + if minimum is none {
        []
      } else {
        ['\n'] + printed("Left out", left_out_lines(assembly, minimum))
      }

  claim result.has_faults == shows_contradiction(assembly, minimum)

  contradictions = contradiction_lines(assembly, minimum)
  var sections: List<Text> = [
    section("Vessels", vessel_lines(assembly, minimum)),
    section("Unjoined fragments", unjoined_lines(assembly, minimum)),
    section("Resemblances between groups", resemblance_lines(assembly, minimum)),
    section("Contradictions", contradictions),
    section("Layers linked by joins", layer_lines(assembly, minimum)),
  ]

  if minimum is not none {
    sections.push(section("Left out", left_out_lines(assembly, minimum)))
  }

  Report { text: sections.join("\n"), has_faults: not contradictions.is_empty() }
}

fn vessel_lines(assembly: Assembly, minimum: Minimum?) -> List<Text> {
  // **Every joined fragment that remains is printed once.** A vessel has a heading, and a line of
  // its members.
  spec joined =
    assembly.vessels.filter(vessel => vessel.members.size >= 2 and is_large(vessel, minimum))
  claim result.size == 2 * joined.size
  claim every at, vessel in joined {
    heads(result[2 * at], vessel, assembly.finds)
      and lists(result[2 * at + 1], vessel, assembly.finds)
  }

  // **It reads as in the full report,** since the minimum has no part in its heading.
  claim every at, vessel in joined { result[2 * at] == heading(assembly, vessel) }

  var lines = List<Text>()
  for at, vessel in assembly.vessels {
    spec done =
      assembly.vessels[..at].filter(each => each.members.size >= 2 and is_large(each, minimum))

    invariant lines.size == 2 * done.size

    if vessel.is_unjoined() or not remains(vessel, minimum) { continue }
    lines.push(heading(assembly, vessel))
    lines.push(member_line(assembly, vessel))
  }

  lines
}

spec fn heads(line: [u8], vessel: Vessel, finds: [Find]) -> Bool {
  opaque
  first = vessel.members.first() else return false
  line.starts_with(
    "vessel ".bytes
      + written(first, finds)
      + if vessel.is_flagged() { " (flagged): ".bytes } else { ": ".bytes }
  )
}

spec fn lists(line: [u8], vessel: Vessel, finds: [Find]) -> Bool {
  opaque
  line == "  ".bytes + vessel.members.map(member => written(member, finds)).join(", ")
}

fn heading(assembly: Assembly, vessel: Vessel) -> Text {
  claim vessel.members.size == 1 or heads(result, vessel, assembly.finds)

  "{marked_name(assembly, vessel)}: {details(vessel)}"
}

fn member_line(assembly: Assembly, vessel: Vessel) -> Text {
  claim lists(result, vessel, assembly.finds)

  fragments = vessel.members.map(member => "{assembly.finds[member].fragment}")
  "  {fragments.join(", ")}"
}

fn unjoined_lines(assembly: Assembly, minimum: Minimum?) -> List<Text> {
  // **Every other fragment that remains is printed once,** on a line of its own.
  spec alone =
    assembly.vessels.filter(vessel => vessel.members.size == 1 and is_large(vessel, minimum))
  claim result.size == alone.size
  claim every at, vessel in alone {
    result[at].bytes.starts_with(
      "fragment ".bytes + written(vessel.members[0], assembly.finds) + ": ".bytes
    )
  }

  assembly.vessels
    .filter(vessel => vessel.is_unjoined() and remains(vessel, minimum))
    .map(vessel => "{group_name(assembly, vessel)}: {details(vessel)}")
}

fn resemblance_lines(assembly: Assembly, minimum: Minimum?) -> List<Text> {
  shown_resemblances(assembly, minimum)
    .map(each => { "{described(assembly, each)}{mark(each.is_contradicted())}" })
}

fn layer_lines(assembly: Assembly, minimum: Minimum?) -> List<Text> {
  linked_layers(assembly.vessels, minimum).map(linked => {
    names = linked.vessels.map(position => marked_name(assembly, assembly.vessels[position]))
    "{labeled("layer", linked.layers)}: {names.join(", ")}"
  })
}

fn left_out_lines(assembly: Assembly, minimum: Minimum?) -> List<Text> {
  claim result.is_empty() == every vessel in assembly.vessels { is_large(vessel, minimum) }

  small = left_out(assembly, minimum)
  if small.groups == 0 { return [] }
  ["groups {small.groups}; fragments {small.fragments}; rim {percent(small.rim)}"]
}
