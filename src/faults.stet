// Words what's wrong with a dig: the Contradictions of both reports, and the doubts about a chain.
import ./assembly { Assembly }
import ./chains { Chain }
import ./cluster { Cluster, Group }
import ./links { Link }
import ./resemblance { Objection }
import ./selection { Minimum, shown_resemblances, shows_contradiction }
import ./wording { citation, cited, described, group_name, percent, quoted_if_needed }

pub fn contradiction_lines(assembly: Assembly, minimum: Minimum?) -> List<Text> {
  // **Every flag is explained,** however small its group is, and the section is empty only if
  // there's no contradiction to show.
  spec explained = assembly.groups
    .filter(group => group.is_flagged())
    .flat_map(group => flag_lines(assembly, group))
  claim explained.is_prefix_of(result)
  claim result.is_empty() != shows_contradiction(assembly, minimum)

  var lines = assembly.groups
    .filter(group => group.is_flagged())
    .flat_map(group => flag_lines(assembly, group))
  resemblances = shown_resemblances(assembly, minimum)
  for at, resemblance in resemblances {
    invariant explained.is_prefix_of(lines)
    invariant (lines.size > 0)
      == (explained.size > 0 or resemblances[..at].any(each => each.objections.size > 0))

    if resemblance.is_contradicted() { lines.push(described(assembly, resemblance)) }
    for objection in resemblance.objections { lines.push("  but {reason(assembly, objection)}") }
  }

  for entry in assembly.stray_retractions {
    lines.push("line {entry.line} retracts {entry.statement}, which no earlier line says")
  }

  lines
}

fn reason(assembly: Assembly, objection: Objection) -> Text {
  match objection {
    :excess_rim(rim) => "together they have more than one full rim, {percent(rim)}"
    :different_clay => "their clays differ"
    :excluded(link) => "they can't share a pot, by {cited(assembly, link)}"
  }
}

fn flag_lines(assembly: Assembly, group: Group) -> List<Text> {
  // **With its notes.** It names the group, and ends by citing each of its joins.
  claim result.size >= group.joins.size + 2 and result[0] == group_name(assembly, group)
  claim every at, link in group.joins {
    result[result.size - group.joins.size + at].bytes
      == "    ".bytes + citation(link, assembly.finds)
  }

  claim if group.rim.units > 100_00 { result[1].bytes.starts_with("  has more than one full rim") }

  [group_name(assembly, group)] + fault_lines(assembly, group, group.joins, :by_fragment)
}

pub fn doubt_lines(assembly: Assembly, chain: Chain) -> List<Text> {
  fault_lines(assembly, chain.whole, chain.resemblances, :brief)
}

// Whether a fault is followed by each fragment's own rim or clay.
type Detail = brief | by_fragment

// Says why these fragments can't be one pot, and cites the statements that put them together.
fn fault_lines(
  assembly: Assembly,
  whole: Cluster,
  formed_by: [Link],
  detail: Detail,
) -> List<Text> {
  var lines = List<Text>()
  if whole.has_excess_rim() {
    shares = if detail is :brief {
      ""
    } else {
      ", {percent(whole.rim)}: {each_rim(assembly, whole)}"
    }

    lines.push("  has more than one full rim{shares}")
  }

  if whole.mixes_clays() {
    clays = if detail is :brief { "" } else { ": {each_clay(assembly, whole)}" }
    lines.push("  mixes clays{clays}")
  }

  for link in whole.exclusions {
    lines.push("  has fragments that can't share a pot, by {cited(assembly, link)}")
  }

  lines.push("  was formed by")
  lines + formed_by.map(link => "    {cited(assembly, link)}")
}

fn each_rim(assembly: Assembly, whole: Cluster) -> Text {
  shares = whole.members.filter_map(member => {
    find = assembly.finds[member]
    if find.rim > 0 { some("{find.fragment} has {percent(find.rim)}") } else { none }
  })

  shares.join(", ")
}

fn each_clay(assembly: Assembly, whole: Cluster) -> Text {
  clays = whole.members.filter_map(member => {
    find = assembly.finds[member]
    find.clay.map(clay => "{find.fragment} is {quoted_if_needed(clay)}")
  })

  clays.join(", ")
}
