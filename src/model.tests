// A slow, plain version of the whole report, for a dig of six fragments. It calls none of the
// program's code.

pub type Piece = Int where 0 <= it <= 5
pub type Rim = Int where 0 <= it <= 70
pub type Clay = grey | red
pub type Layer = a | b | c
pub data Sherd { layer: Layer?, clay: Clay?, rim: Rim }

pub table Sign | text: Str {
  joins        | "+"
  like         | "~"
  apart        | "!"
}

pub type Step = Int where 1 <= it <= 5

// A note with one statement. Its other fragment is `step` further on, so it's never the same one.
pub data Line { is_retraction: Bool, left: Piece, sign: Sign, step: Step }

pub data Dig { sherds: [Sherd; 6], lines: List<Line> }

fn Line.right(self) -> Int { (@left + @step) % 6 }

pub fn Line.statement(self) -> Text { "7.{@left} {@sign.text} 7.{@right()}" }

pub fn Line.is_like(self, other: Line) -> Bool {
  @sign == other.sign and Set.of([Int(@left), @right()]) == Set.of([Int(other.left), other.right()])
}

pub fn Dig.finds(self) -> Text {
  var text = "fragment,layer,clay,rim\n"
  for piece, sherd in reverse @sherds {
    text.add("7.{piece},{sherd.layer?.name else ""},{sherd.clay?.name else ""},{sherd.rim}\n")
  }

  text
}

pub fn Dig.notes(self) -> Text {
  @lines
    .map(line => "{if line.is_retraction { "retract " } else { "" }}{line.statement()}\n")
    .join("")
}

// Cites the standing statements with this sign that run between these two sets of fragments.
fn Dig.cited(self, sign: Sign, one: [Int], other: [Int]) -> List<Text> {
  var found = List<Text>()
  for at, line in @lines {
    is_between = (one.has(line.left) and other.has(line.right()))
      or (other.has(line.left) and one.has(line.right()))
    if line.sign == sign and is_between and @stands(at) { found.push(@citation(at)) }
  }

  found
}

fn Dig.citation(self, at: Size) -> Text { "line {at + 1}: {@lines[at].statement()}" }

fn Dig.stands(self, at: Size) -> Bool {
  not @lines[at..].any(later => later.is_retraction and later.is_like(@lines[at]))
}

fn Dig.group_of(self, piece: Int) -> List<Int> {
  var group: List<Int> = [piece]
  for _ in 0..5 {
    group = [0, 1, 2, 3, 4, 5].filter(
      other => group.has(other) or @cited(:joins, group, [other]).size > 0
    )
  }

  group
}

fn Dig.rim(self, group: [Int]) -> Int { group.sum(piece => @sherds[piece].rim) }

fn Dig.clays(self, group: [Int]) -> List<Text> {
  Clay.all
    .filter(clay => group.any(piece => @sherds[piece].clay == clay))
    .map(clay => copy clay.name)
}

fn Dig.layers(self, group: [Int]) -> List<Text> {
  Layer.all
    .filter(layer => group.any(piece => @sherds[piece].layer == layer))
    .map(layer => copy layer.name)
}

fn Dig.faults(self, group: [Int]) -> List<Text> {
  var faults = List<Text>(), shares = List<Text>(), clays = List<Text>()
  for piece in group {
    if @sherds[piece].rim > 0 { shares.push("7.{piece} has {@sherds[piece].rim}%") }
    if @sherds[piece].clay is some(clay) { clays.push("7.{piece} is {clay.name}") }
  }

  if @rim(group) > 100 {
    faults.push("has more than one full rim, {@rim(group)}%: {shares.join(", ")}")
  }

  if @clays(group).size == 2 { faults.push("mixes clays: {clays.join(", ")}") }
  faults
    + @cited(:apart, group, group).map(note => "has fragments that can't share a pot, by {note}")
}

fn Dig.objections(self, one: [Int], other: [Int]) -> List<Text> {
  var objections = List<Text>()
  if @rim(one + other) > max(100, max(@rim(one), @rim(other))) {
    objections.push("together they have more than one full rim, {@rim(one + other)}%")
  }

  if @clays(one).size == 1 and @clays(other).size == 1 and @clays(one) != @clays(other) {
    objections.push("their clays differ")
  }

  if @cited(:apart, one, other).first() is some(note) {
    objections.push("they can't share a pot, by {note}")
  }

  objections
}

fn name(group: [Int]) -> Text {
  "{if group.size == 1 { "fragment" } else { "vessel" }} 7.{group[0]}"
}

fn mark(faults: [Text]) -> Str {
  if faults.is_empty() { "" } else { " (flagged)" }
}

fn listed(label: Str, names: [Text]) -> Text {
  if names.is_empty() { return "{label} unknown" }
  "{label}{if names.size > 1 { "s" } else { "" }} {names.join(", ")}"
}

fn or_none(text: Str) -> Str {
  if text.is_empty() { "  none\n" } else { text }
}

// Returns the report, and whether it has a contradiction.
pub fn Dig.report(self) -> (Text, Bool) {
  var vessels = "", unjoined = "", resemblances = "", contradictions = "", layers = ""
  var spans = Map<List<Text>, List<Text>>()
  for piece in 0..6 {
    group = @group_of(piece)
    if group[0] != piece { continue }
    faults = @faults(group)
    title = "{name(group)}{mark(faults)}"
    line = "  {title}: rim {@rim(group)}%; {listed("clay", @clays(group))}; {listed("layer", @layers(group))}\n"
    if group.size == 1 {
      unjoined.add(line)
    } else {
      vessels.add("{line}    {group.map(member => "7.{member}").join(", ")}\n")
    }

    if @layers(group).size > 1 { spans.get_or_insert(@layers(group), []).push(title) }
    if faults.is_empty() { continue }
    contradictions.add("  {name(group)}\n    {faults.join("\n    ")}\n    was formed by\n")
    for note in @cited(:joins, group, group) { contradictions.add("      {note}\n") }
  }

  for at, line in @lines {
    if line.sign != :like or not @stands(at) { continue }
    (one, other) = (@group_of(line.left), @group_of(line.right()))
    if one == other { continue }
    objections = @objections(one, other)
    title = "  {name(one)} may belong with {name(other)}, by {@citation(at)}"
    resemblances.add("{title}{mark(objections)}\n")
    if objections.size > 0 {
      contradictions.add("{title}\n    but {objections.join("\n    but ")}\n")
    }
  }

  for at, line in @lines {
    if line.is_retraction
        and not @lines[..at].any(was => not was.is_retraction and was.is_like(line)) {
      contradictions.add(
        "  line {at + 1} retracts {line.statement()}, which no earlier line says\n"
      )
    }
  }

  for span in spans.keys().sorted() {
    layers.add("  {listed("layer", span)}: {spans[span].join(", ")}\n")
  }

  text = [
    "Vessels\n{or_none(vessels)}",
    "Unjoined fragments\n{or_none(unjoined)}",
    "Resemblances between groups\n{or_none(resemblances)}",
    "Contradictions\n{or_none(contradictions)}",
    "Layers linked by joins\n{or_none(layers)}",
  ].join("\n")

  (text, not contradictions.is_empty())
}
