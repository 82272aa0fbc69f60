// The report that `pots` prints.
import ./assembly { Assembly }
import ./census { Census }
import ./chains { Chain }
import ./counts { Clay, Counts, Tally }
import ./faults { contradiction_lines, doubt_lines }
import ./selection { shows_contradiction }
import ./wording { Report, details, marked_name, percent, printed, quoted_if_needed, section }

pub fn pot_report(census: Census) -> Report {
  // **Nothing is cut.** It's these five sections, whole, and nothing else.
  claim result.text.bytes
    == printed("Probable pots", probable_lines(census))
      + ['\n']
      + printed("Doubtful chains", doubtful_lines(census))
      + ['\n']
      + printed("Contradictions", contradiction_lines(census.assembly, minimum: none))
      + ['\n']
      + printed("Count by layer", by_layer_lines(census.counts))
      + ['\n']
      + printed("Count by clay", by_clay_lines(census.counts))

  claim result.has_faults
    == (census.has_doubtful_chain() or shows_contradiction(census.assembly, minimum: none))

  doubts = doubtful_lines(census)
  contradictions = contradiction_lines(census.assembly, minimum: none)
  sections = [
    section("Probable pots", probable_lines(census)),
    section("Doubtful chains", doubts),
    section("Contradictions", contradictions),
    section("Count by layer", by_layer_lines(census.counts)),
    section("Count by clay", by_clay_lines(census.counts)),
  ]

  Report {
    text: sections.join("\n"),
    has_faults: not doubts.is_empty() or not contradictions.is_empty(),
  }
}

fn probable_lines(census: Census) -> List<Text> {
  census.chains
    .filter(chain => not chain.is_doubtful())
    .flat_map(chain => chain_lines(census.assembly, "pot", chain))
}

fn doubtful_lines(census: Census) -> List<Text> {
  claim result.is_empty() != census.has_doubtful_chain()

  census.chains
    .filter(chain => chain.is_doubtful())
    .flat_map(
      chain => chain_lines(census.assembly, "chain", chain) + doubt_lines(census.assembly, chain)
    )
}

fn chain_lines(assembly: Assembly, noun: Str, chain: Chain) -> List<Text> {
  first = assembly.finds[chain.whole.members[0]].fragment
  names = chain.groups.map(group => marked_name(assembly, group))
  ["{noun} {first}: {details(chain.whole)}", "  {names.join(", ")}"]
}

fn by_layer_lines(counts: Counts) -> List<Text> {
  counts.by_layer.map(row => {
    "{layer_label(row.heading.layer)}, {clay_label(row.heading.clay)}: {figures(row.tally)}"
  })
}

fn by_clay_lines(counts: Counts) -> List<Text> {
  var lines = counts.by_clay.map(row => "{clay_label(row.heading)}: {figures(row.tally)}")
  lines.push("total: {figures(counts.total)}")
  lines
}

fn layer_label(layer: Text?) -> Text {
  if layer is some(name) { "layer {quoted_if_needed(name)}" } else { "no known layer" }
}

fn clay_label(clay: Clay) -> Text {
  match clay {
    :known(name) => "clay {quoted_if_needed(name)}"
    :mixed => "mixed clays"
    :unknown => "no known clay"
  }
}

fn figures(tally: Tally) -> Text {
  "fragments {tally.fragments}; rim {percent(tally.rim)}; pots {tally.pots}"
}
