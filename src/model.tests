// A slow, plain version of both reports. It calls none of the program's code.
import random

pub type Tens = Int where 0 <= it <= 10
pub type Nudge = Int where -1 <= it <= 1
pub type Hundredths = Int where 0 <= it <= 100_00

// Shares near a multiple of 10% often add up to just one rim, or to the least bit more or less.
pub type Rim = body | near(Tens, Nudge) | exactly(Hundredths)

// Clays and layers are declared in the order in which a report lists them. `text` is how it prints
// one, which is also how the finds list writes it.
pub table Clay | text: Str {
  capital_grey | "Grey"
  grey         | "grey"
  sandy        | `"grey; 2"" band"`
  red          | "red"
}

pub table Layer | text: Str {
  nine          | "9"
  ten           | "10"
  pit           | "10a"
  both          | `"9, 10"`
  topsoil       | "topsoil"
}

// How a layer or clay that isn't known is written. Each bit of `capitals` is for one letter.
pub type Unknown = blank | word(capitals: u8)

pub data Sherd { layer: Layer?, clay: Clay?, rim: Rim, no_layer: Unknown, no_clay: Unknown }

pub table Sign | text: Str {
  joins        | "+"
  like         | "~"
  apart        | "!"
}

// A note starts at one fragment, and each step goes on to a different one.
pub data Line { is_retraction: Bool, start: u16, steps: List<(Sign, u16)>, has_comment: Bool }

// A fragment is its position in `sherds`.
pub data Dig { sherds: List<Sherd>, lines: List<Line> } where sherds.size >= 2

pub data Said { line: Int, is_retraction: Bool, left: Int, sign: Sign, right: Int }

fn Unknown.random(edit rng: random.Rng) -> Unknown {
  if rng.chance(0.5) { :blank } else { :word(u8(rng.below(128))) }
}

// Generated digs are small. This one can be any size, and has joins enough for large vessels.
pub fn Dig.random(seed: Int, size: Size) -> Dig {
  var rng = random.new(seed), sherds = List<Sherd>(), lines = List<Line>()
  for _ in 0..size {
    sherds.push(Sherd {
      layer: Layer.all.get(rng.below(6)),
      clay: Clay.all.get(rng.below(9)),
      rim: if rng.chance(0.3) { :body } else { :near(rng.between(0, 6), rng.between(-1, 1)) },
      no_layer: Unknown.random(edit rng),
      no_clay: Unknown.random(edit rng),
    })
  }

  for _ in 0..size {
    if rng.chance(0.25) and rng.choice(lines) is some(earlier) {
      steps = earlier.steps.first_items(rng.between(1, 3))
      lines.push(Line { ..earlier, steps, is_retraction: not earlier.is_retraction })
      continue
    }

    var steps = List<(Sign, u16)>()
    for _ in 0..rng.below(4) {
      steps.push((Sign.all.get(rng.below(5)) else :joins, u16(rng.below(size))))
    }

    start = u16(rng.below(size))
    lines.push(Line { is_retraction: rng.chance(0.02), start, steps, has_comment: rng.chance(0.2) })
  }

  Dig { sherds, lines }
}

// Here notes are about neighbours, which mostly share a clay, so many chains are probable pots.
pub fn Dig.season(seed: Int, size: Size) -> Dig {
  var rng = random.new(seed), sherds = List<Sherd>(), lines = List<Line>()
  for at in 0..size {
    sherds.push(Sherd {
      layer: Layer.all.get(rng.below(6)),
      clay: if rng.chance(0.5) { Clay.all[at / 8 % 4] } else { none },
      rim: :near(rng.between(0, 4), rng.between(-1, 1)),
      no_layer: Unknown.random(edit rng),
      no_clay: Unknown.random(edit rng),
    })
  }

  for _ in 0..size {
    if rng.chance(0.15) and rng.choice(lines) is some(earlier) {
      lines.push(Line { ..earlier, is_retraction: not earlier.is_retraction })
      continue
    }

    sign: Sign = if rng.chance(0.1) { :apart } else if rng.chance(0.4) { :joins } else { :like }
    (start, step) = (u16(rng.below(size)), u16(rng.below(2)))
    lines.push(Line { is_retraction: false, start, steps: [(sign, step)], has_comment: false })
  }

  Dig { sherds, lines }
}

// Bags go from 998 to 1000 and pieces from 9 to 10, so that text would sort them wrongly.
fn bag(fragment: Int) -> Text { "{998 + fragment / 3}" }
fn piece(fragment: Int) -> Int { [1, 9, 10][fragment % 3] }
fn label(fragment: Int) -> Text { "{bag(fragment)}.{piece(fragment)}" }

fn abbreviated(fragment: Int, previous: Int) -> Text {
  (own, earlier) = (bag(fragment), bag(previous))
  if own == earlier { return ".{piece(fragment)}" }
  if own[..own.size - 1] != earlier[..earlier.size - 1] { return label(fragment) }
  "'{own.last_bytes(1)}.{piece(fragment)}"
}

fn Rim.hundredths(self) -> Int {
  match self {
    :body => 0
    :near(tens, nudge) => (tens * 10_00 + nudge).clamp(0, 100_00)
    :exactly(share) => share
  }
}

fn decimal(hundredths: Int) -> Text {
  (whole, rest) = (hundredths / 100, hundredths % 100)
  if rest == 0 { return "{whole}" }
  if rest % 10 == 0 { "{whole}.{rest / 10}" } else { "{whole}.{rest.zero_pad(2)}" }
}

fn Unknown.cell(self) -> Text {
  :word(capitals) = self else return ""
  var word = ""
  for at in 0..7 {
    word.add(["unknown", "UNKNOWN"][(capitals >> at) % 2][at..at + 1])
  }

  word
}

pub fn Dig.finds(self) -> Text {
  var text = "layer,rim,weight,fragment,clay\n"
  for at, sherd in reverse @sherds {
    rim = if sherd.rim is :body { "" } else { decimal(sherd.rim.hundredths()) }
    layer = sherd.layer.map(known => copy known.text) else sherd.no_layer.cell()
    clay = sherd.clay.map(known => copy known.text) else sherd.no_clay.cell()
    text.add("{layer},{rim},,{label(at)},{clay}\n")
  }

  text
}

pub fn Dig.said_in(self, line: Line, number: Int) -> List<Said> {
  var said = List<Said>(), left = line.start % @sherds.size
  for (sign, step) in line.steps {
    right = (left + 1 + step % (@sherds.size - 1)) % @sherds.size
    said.push(Said { line: number, is_retraction: line.is_retraction, left, sign, right })
    left = right
  }

  said
}

pub fn Dig.notes(self) -> Text {
  var text = ""
  for at, line in @lines {
    for step, said in @said_in(line, at + 1) {
      if step == 0 {
        text.add("{if line.is_retraction { "retract " } else { "" }}{label(said.left)}")
      }

      text.add(" {said.sign.text} {abbreviated(said.right, said.left)}")
    }

    text.add(if line.has_comment { " # 998.1 + .9\n" } else { "\n" })
  }

  text
}

pub fn Said.statement(self) -> Text { "{label(@left)} {@sign.text} {label(@right)}" }

fn Said.citation(self) -> Text { "line {@line}: {@statement()}" }

pub fn Said.is_like(self, other: Said) -> Bool {
  @sign == other.sign and [(@left, @right), (@right, @left)].has((other.left, other.right))
}

// Replays the notes in order. Returns what stands at the end, and the retractions of nothing.
fn Dig.replay(self) -> (List<Said>, List<Said>) {
  var ever = List<Said>(), standing = List<Said>(), strays = List<Said>()
  for at, line in @lines {
    for said in @said_in(line, at + 1) {
      if not said.is_retraction {
        ever.push(said)
        standing.push(said)
      } else if ever.any(was => was.is_like(said)) {
        standing.retain(was => not was.is_like(said))
      } else {
        strays.push(said)
      }
    }
  }

  (standing, strays)
}

// Returns, for each fragment, all the fragments that these signs connect it to.
fn Dig.connected(self, standing: [Said], signs: [Sign]) -> List<List<Int>> {
  var groups: List<List<Int>> = List.filled_by(@sherds.size, fragment => [fragment])
  for said in standing {
    if not signs.has(said.sign) or groups[said.left].has(said.right) { continue }
    merged = (groups[said.left] + groups[said.right]).sorted()
    for fragment in merged { groups[fragment] = merged }
  }

  groups
}

// Cites the standing statements with this sign that run between these two sets of fragments.
fn cited(standing: [Said], sign: Sign, one: [Int], other: [Int]) -> List<Text> {
  standing
    .filter(said => said.sign == sign)
    .filter(
      said => (one.has(said.left) and other.has(said.right))
        or (other.has(said.left) and one.has(said.right))
    )
    .map(said => said.citation())
}

fn Dig.rim(self, group: [Int]) -> Int { group.sum(at => @sherds[at].rim.hundredths()) }

fn Dig.clays(self, group: [Int]) -> List<Text> {
  Clay.all.filter(clay => group.any(at => @sherds[at].clay == clay)).map(clay => copy clay.text)
}

fn Dig.layers(self, group: [Int]) -> List<Int> {
  Layer.all.filter(layer => group.any(at => @sherds[at].layer == layer)).map(layer => Int(layer))
}

fn listed_layers(layers: [Int]) -> Text {
  listed("layer", layers.map(at => copy Layer.all[at].text))
}

fn Dig.faults(self, standing: [Said], group: [Int]) -> List<Text> {
  var faults = List<Text>(), shares = List<Text>(), clays = List<Text>()
  for at in group {
    if @rim([at]) > 0 { shares.push("{label(at)} has {decimal(@rim([at]))}%") }
    if @sherds[at].clay is some(clay) { clays.push("{label(at)} is {clay.text}") }
  }

  if @rim(group) > 100_00 {
    faults.push("has more than one full rim, {decimal(@rim(group))}%: {shares.join(", ")}")
  }

  if @clays(group).size >= 2 { faults.push("mixes clays: {clays.join(", ")}") }
  faults + cited(standing, :apart, group, group)
    .map(note => "has fragments that can't share a pot, by {note}")
}

fn Dig.objections(self, standing: [Said], one: [Int], other: [Int]) -> List<Text> {
  var objections = List<Text>()
  if @rim(one + other) > max(100_00, max(@rim(one), @rim(other))) {
    objections.push("together they have more than one full rim, {decimal(@rim(one + other))}%")
  }

  (own, others) = (@clays(one).size, @clays(other).size)
  if own > 0 and others > 0 and @clays(one + other).size == own + others {
    objections.push("their clays differ")
  }

  if cited(standing, :apart, one, other).first() is some(note) {
    objections.push("they can't share a pot, by {note}")
  }

  objections
}

fn name(group: [Int]) -> Text {
  "{if group.size == 1 { "fragment" } else { "vessel" }} {label(group[0])}"
}

fn mark(faults: [Text]) -> Str {
  if faults.is_empty() { "" } else { " (flagged)" }
}

fn listed(noun: Str, names: [Text]) -> Text {
  if names.is_empty() { return "{noun} unknown" }
  "{noun}{if names.size > 1 { "s" } else { "" }} {names.join(", ")}"
}

fn Dig.details(self, group: [Int]) -> Text {
  "rim {decimal(@rim(group))}%; {listed("clay", @clays(group))}; {listed_layers(@layers(group))}"
}

fn or_none(text: Str) -> Str {
  if text.is_empty() { "  none\n" } else { text }
}

// Returns the report, and whether it has a contradiction.
pub fn Dig.report(self, min_fragments: Int? = none) -> (Text, Bool) {
  (standing, strays) = @replay()
  groups = @connected(standing, [:joins])
  var vessels = "", unjoined = "", resemblances = "", contradictions = "", layers = ""
  var spans = Map<List<Int>, List<Text>>(), left_out = List<List<Int>>()
  minimum = min_fragments else 0
  for at, group in groups {
    if group[0] != at { continue }
    faults = @faults(standing, group)
    title = "{name(group)}{mark(faults)}"
    line = "  {title}: {@details(group)}\n"
    if group.size < minimum {
      left_out.push(group)
    } else if group.size == 1 {
      unjoined.add(line)
    } else {
      vessels.add("{line}    {group.map(member => label(member)).join(", ")}\n")
    }

    if group.size >= minimum and @layers(group).size > 1 {
      spans.get_or_insert(@layers(group), []).push(title)
    }

    // Faults are listed even for a group that's left out, by rule 3 in NOTES.md.
    if faults.is_empty() { continue }
    contradictions.add("  {name(group)}\n    {faults.join("\n    ")}\n    was formed by\n")
    for note in cited(standing, :joins, group, group) { contradictions.add("      {note}\n") }
  }

  for said in standing {
    (one, other) = (groups[said.left], groups[said.right])
    if said.sign != :like or one == other or max(one.size, other.size) < minimum { continue }
    objections = @objections(standing, one, other)
    title = "  {name(one)} may belong with {name(other)}, by {said.citation()}"
    resemblances.add("{title}{mark(objections)}\n")
    if objections.size > 0 {
      contradictions.add("{title}\n    but {objections.join("\n    but ")}\n")
    }
  }

  for said in strays {
    contradictions.add(
      "  line {said.line} retracts {said.statement()}, which no earlier line says\n"
    )
  }

  for span in spans.keys().sorted() {
    layers.add("  {listed_layers(span)}: {spans[span].join(", ")}\n")
  }

  var text = [
    "Vessels\n{or_none(vessels)}",
    "Unjoined fragments\n{or_none(unjoined)}",
    "Resemblances between groups\n{or_none(resemblances)}",
    "Contradictions\n{or_none(contradictions)}",
    "Layers linked by joins\n{or_none(layers)}",
  ].join("\n")

  if min_fragments is not none {
    fragments = left_out.flat_map(group => group)
    line = "groups {left_out.size}; fragments {fragments.size}; rim {decimal(@rim(fragments))}%"
    text.add("\nLeft out\n  {if left_out.is_empty() { "none" } else { line }}\n")
  }

  (text, not contradictions.is_empty())
}

fn Dig.doubts(self, standing: [Said], chain: [Int]) -> List<Text> {
  var doubts = List<Text>()
  if @rim(chain) > 100_00 { doubts.push("has more than one full rim") }
  if @clays(chain).size >= 2 { doubts.push("mixes clays") }
  doubts + cited(standing, :apart, chain, chain)
    .map(note => "has fragments that can't share a pot, by {note}")
}

fn Dig.counted_clay(self, pot: [Int]) -> Text {
  clays = @clays(pot)
  if clays.size > 1 { return "mixed clays" }
  if clays.size == 1 { "clay {clays[0]}" } else { "no known clay" }
}

fn Dig.counted_layer(self, pot: [Int]) -> Layer? {
  var best: Layer? = none, most = 0
  for layer in Layer.all {
    count = pot.count(at => @sherds[at].layer == layer)
    if count > most {
      best = layer
      most = count
    }
  }

  best
}

fn Dig.figures(self, fragments: [Int], pots: Int) -> Text {
  "fragments {fragments.size}; rim {decimal(@rim(fragments))}%; pots {pots}"
}

// Returns the two sections of counts, by trying every layer with every clay.
fn Dig.counts(self, pots: [List<Int>]) -> Text {
  var clays = Clay.all.map(clay => "clay {clay.text}"), by_layer = "", by_clay = ""
  clays.append(["mixed clays", "no known clay"])
  for position in 0..=Layer.all.size {
    layer = Layer.all.get(position)
    title: Text = if layer is some(known) { "layer {known.text}" } else { "no known layer" }
    for clay in clays {
      alike = pots.filter(pot => @counted_clay(pot) == clay)
      fragments = alike.flat_map(pot => pot.filter(at => @sherds[at].layer == layer))
      count = alike.count(pot => @counted_layer(pot) == layer)
      if fragments.size > 0 {
        by_layer.add("  {title}, {clay}: {@figures(fragments, count)}\n")
      }
    }
  }

  for clay in clays {
    alike = pots.filter(pot => @counted_clay(pot) == clay)
    if alike.size > 0 {
      by_clay.add("  {clay}: {@figures(alike.flat_map(pot => pot), alike.size)}\n")
    }
  }

  total = @figures(List.filled_by(@sherds.size, at => at), pots.size)
  "Count by layer\n{or_none(by_layer)}\nCount by clay\n{by_clay}  total: {total}\n"
}

// Returns the report on pots, and whether it has a doubtful chain or a contradiction.
pub fn Dig.pot_report(self) -> (Text, Bool) {
  (standing, _) = @replay()
  groups = @connected(standing, [:joins])
  var probable = "", doubtful = "", pots = List<List<Int>>()
  for at, chain in @connected(standing, [:joins, :like]) {
    if chain[0] != at { continue }
    parts = chain.filter(first => groups[first][0] == first).map(first => groups[first])
    doubts = @doubts(standing, chain)
    if doubts.is_empty() { pots.push(chain) } else { pots.append(parts) }
    if parts.size < 2 { continue }

    names = parts.map(part => "{name(part)}{mark(@faults(standing, part))}")
    lines = "{label(at)}: {@details(chain)}\n    {names.join(", ")}\n"
    if doubts.is_empty() {
      probable.add("  pot {lines}")
      continue
    }

    doubtful.add("  chain {lines}    {doubts.join("\n    ")}\n    was formed by\n")
    between_groups = standing.filter(said => not groups[said.left].has(said.right))
    for note in cited(between_groups, :like, chain, chain) { doubtful.add("      {note}\n") }
  }

  (on_vessels, has_contradictions) = @report()
  text = [
    "Probable pots\n{or_none(probable)}",
    "Doubtful chains\n{or_none(doubtful)}",
    "{on_vessels.split_text("\n\n").list()[3]}\n",
    @counts(pots),
  ].join("\n")

  (text, has_contradictions or not doubtful.is_empty())
}
