// The report that `vessels` prints.
import ./assembly { Assembly }
import ./cluster { Group }
import ./faults { contradiction_lines }
import ./find { Find }
import ./layers { linked_layers }
import ./selection { Minimum, is_large, left_out, remains, shown_resemblances, shows_contradiction }
import ./wording {
  Report, described, details, group_name, labeled, mark, marked_name, percent, printed, section,
  written,
}

pub fn vessel_report(assembly: Assembly, minimum: Minimum?) -> Report {
  // **Nothing is cut.** It's these five sections, whole, and a sixth just if there's a minimum.
  claim result.text.bytes
    == printed("Vessels", vessel_lines(assembly, minimum))
      + ['\n']
      + printed("Unjoined fragments", unjoined_lines(assembly, minimum))
      + ['\n']
      + printed("Resemblances between groups", resemblance_lines(assembly, minimum))
      + ['\n']
      + printed("Contradictions", contradiction_lines(assembly, minimum))
      + ['\n']
      + printed("Layers linked by joins", layer_lines(assembly, minimum))
      + if minimum is none {
        []
      } else {
        ['\n'] + printed("Left out", left_out_lines(assembly, minimum))
      }

  claim result.has_faults == shows_contradiction(assembly, minimum)

  contradictions = contradiction_lines(assembly, minimum)
  var sections: List<Text> = [
    section("Vessels", vessel_lines(assembly, minimum)),
    section("Unjoined fragments", unjoined_lines(assembly, minimum)),
    section("Resemblances between groups", resemblance_lines(assembly, minimum)),
    section("Contradictions", contradictions),
    section("Layers linked by joins", layer_lines(assembly, minimum)),
  ]

  if minimum is not none {
    sections.push(section("Left out", left_out_lines(assembly, minimum)))
  }

  Report { text: sections.join("\n"), has_faults: not contradictions.is_empty() }
}

fn vessel_lines(assembly: Assembly, minimum: Minimum?) -> List<Text> {
  // **Every joined fragment that remains is printed once.** A vessel has a heading, and a line of
  // its members.
  spec joined =
    assembly.groups.filter(group => group.members.size >= 2 and is_large(group, minimum))
  claim result.size == 2 * joined.size
  claim every at, group in joined {
    heads(result[2 * at], group, assembly.finds)
      and lists(result[2 * at + 1], group, assembly.finds)
  }

  // **It reads as in the full report,** since the minimum has no part in its heading.
  claim every at, group in joined { result[2 * at] == heading(assembly, group) }

  var lines = List<Text>()
  for at, group in assembly.groups {
    spec done =
      assembly.groups[..at].filter(each => each.members.size >= 2 and is_large(each, minimum))

    invariant lines.size == 2 * done.size

    if group.is_unjoined() or not remains(group, minimum) { continue }
    lines.push(heading(assembly, group))
    lines.push(member_line(assembly, group))
  }

  lines
}

spec fn heads(line: [u8], group: Group, finds: [Find]) -> Bool {
  opaque
  first = group.members.first() else return false
  line.starts_with(
    "vessel ".bytes
      + written(first, finds)
      + if group.is_flagged() { " (flagged): ".bytes } else { ": ".bytes }
  )
}

spec fn lists(line: [u8], group: Group, finds: [Find]) -> Bool {
  opaque
  line == "  ".bytes + group.members.map(member => written(member, finds)).join(", ")
}

fn heading(assembly: Assembly, group: Group) -> Text {
  claim group.members.size == 1 or heads(result, group, assembly.finds)

  "{marked_name(assembly, group)}: {details(group)}"
}

fn member_line(assembly: Assembly, group: Group) -> Text {
  claim lists(result, group, assembly.finds)

  fragments = group.members.map(member => "{assembly.finds[member].fragment}")
  "  {fragments.join(", ")}"
}

fn unjoined_lines(assembly: Assembly, minimum: Minimum?) -> List<Text> {
  // **Every other fragment that remains is printed once,** on a line of its own.
  spec alone = assembly.groups.filter(group => group.members.size == 1 and is_large(group, minimum))
  claim result.size == alone.size
  claim every at, group in alone {
    result[at].bytes.starts_with(
      "fragment ".bytes + written(group.members[0], assembly.finds) + ": ".bytes
    )
  }

  assembly.groups
    .filter(group => group.is_unjoined() and remains(group, minimum))
    .map(group => "{group_name(assembly, group)}: {details(group)}")
}

fn resemblance_lines(assembly: Assembly, minimum: Minimum?) -> List<Text> {
  shown_resemblances(assembly, minimum)
    .map(each => { "{described(assembly, each)}{mark(each.is_contradicted())}" })
}

fn layer_lines(assembly: Assembly, minimum: Minimum?) -> List<Text> {
  linked_layers(assembly.groups, minimum).map(linked => {
    names = linked.vessels.map(position => marked_name(assembly, assembly.groups[position]))
    "{labeled("layer", linked.layers)}: {names.join(", ")}"
  })
}

fn left_out_lines(assembly: Assembly, minimum: Minimum?) -> List<Text> {
  claim result.is_empty() == every group in assembly.groups { is_large(group, minimum) }

  small = left_out(assembly, minimum)
  if small.groups == 0 { return [] }
  ["groups {small.groups}; fragments {small.fragments}; rim {percent(small.rim)}"]
}
