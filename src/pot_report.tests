import ./fixtures { assembly_of, lines_under }

fn pots(finds: [Str], notes: [Str]) -> Text {
  pot_report(Census.of(assembly_of(finds, notes))).text
}

test "a probable pot has its groups' rim, clay and layers" {
  finds = ["10.1,10,grey,12.5", "9.2,topsoil,,", "9.10,9,,20", "7.1,,,", "7.2,,,", "8.1,,,"]
  expect lines_under("Probable", pots(finds, ["10.1 ~ 9.10 + .2", "7.2 ~ .1"])) == [
    "pot 7.1: rim 0%; clay unknown; layer unknown",
    "  fragment 7.1, fragment 7.2",
    "pot 9.2: rim 32.5%; clay grey; layers 9, 10, topsoil",
    "  vessel 9.2, fragment 10.1",
  ]
}

test "a doubtful chain has its reasons, and the resemblances that formed it" {
  finds = ["1.1,,grey,60", "1.2,,,", "1.3,,,", "1.4,,red,45"]
  notes = ["1.4 ! .1", "1.4 ~ .3 ~ .2 + .1 ~ .2 ! .1"]
  expect lines_under("Probable", pots(finds, notes)) == ["none"]
  expect lines_under("Doubtful", pots(finds, notes)) == [
    "chain 1.1: rim 105%; clays grey, red; layer unknown",
    "  vessel 1.1 (flagged), fragment 1.3, fragment 1.4",
    "  has more than one full rim",
    "  mixes clays",
    "  has fragments that can't share a pot, by line 1: 1.4 ! 1.1",
    "  has fragments that can't share a pot, by line 2: 1.2 ! 1.1",
    "  was formed by",
    "    line 2: 1.4 ~ 1.3",
    "    line 2: 1.3 ~ 1.2",
  ]
}

test "a flagged vessel that resembles nothing is a contradiction, and not a chain" {
  (finds, notes) = (["1.1,,,60", "1.2,,,60"], ["1.1 + .2 ~ .1"])
  expect lines_under(each("Probable", "Doubtful"), pots(finds, notes)) == ["none"]
  expect lines_under("Contradictions", pots(finds, notes))[0] == "vessel 1.1"
}

test "a sherd takes its pot's clay, and stays in its own layer" {
  (finds, notes) = (["1.1,9,grey,20", "1.2,10,,5", "1.3,10,,", "1.4,,,1"], ["1.1 ~ .2 + .3 ~ .4"])
  expect lines_under("Count by layer", pots(finds, notes)) == [
    "layer 9, clay grey: fragments 1; rim 20%; pots 0",
    "layer 10, clay grey: fragments 2; rim 5%; pots 1",
    "no known layer, clay grey: fragments 1; rim 1%; pots 0",
  ]

  expect lines_under("Count by clay", pots(finds, notes))
    == ["clay grey: fragments 4; rim 26%; pots 1", "total: fragments 4; rim 26%; pots 1"]
}

test "each group of a doubtful chain is a pot, with its own clay" {
  expect lines_under(
    "Count by clay",
    pots(["1.1,,red,", "1.2,,,", "1.3,,grey,"], ["1.1 ~ .2 ~ .3"]),
  )
    == [
      "clay grey: fragments 1; rim 0%; pots 1",
      "clay red: fragments 1; rim 0%; pots 1",
      "no known clay: fragments 1; rim 0%; pots 1",
      "total: fragments 3; rim 0%; pots 3",
    ]
}

test "a tie goes to the layer that a vessel lists first, and never to an unknown one" {
  (first, second) = each(("9", "10"), ("10", "+1"), ("0101", "101"), ("Pit", "ditch"))
  finds = ["1.1,,,", "1.2,,,", "1.3,{second},,", "1.4,{first},,"]
  expect lines_under("Count by layer", pots(finds, ["1.1 ~ .2 ~ .3 ~ .4"])) == [
    "layer {first}, no known clay: fragments 1; rim 0%; pots 1",
    "layer {second}, no known clay: fragments 1; rim 0%; pots 0",
    "no known layer, no known clay: fragments 2; rim 0%; pots 0",
  ]
}

test "no name can pass for a mixed or unknown row, or forge one" {
  finds = [
    "1.1,,,",
    "2.1,,a,",
    "2.2,,b,",
    "3.1,,no known clay,",
    "4.1,no known layer,mixed clays,",
    "5.1,,z\x1bEtotal,",
  ]

  expect lines_under("Count by layer", pots(finds, ["2.1 + .2"])) == [
    "layer no known layer, clay mixed clays: fragments 1; rim 0%; pots 1",
    "no known layer, clay no known clay: fragments 1; rim 0%; pots 1",
    "no known layer, clay z\u{fffd}Etotal: fragments 1; rim 0%; pots 1",
    "no known layer, mixed clays: fragments 2; rim 0%; pots 1",
    "no known layer, no known clay: fragments 1; rim 0%; pots 1",
  ]
}
