// Whole reports on finds lists whose cells have commas, quotes, accents or the word unknown.
import server/scenarios
import /src/main { expect_report }

test "a cell may have commas and quotes elsewhere, or be a bare pair of quotes" with scenarios {
  finds = [
    "fragment,description,layer,clay,rim",
    `1041.1,"rim sherd, sooted,",101,grey,60`,
    `1041.2,"wall 2"", like 1041.1, 1041.3, 4.5, 5.5",104,red,5`,
    `1041.3,"",101,"",60`,
  ].join("\n")

  vessels = """
    Vessels
      vessel 1041.1 (flagged): rim 120%; clay grey; layer 101
        1041.1, 1041.3

    Unjoined fragments
      fragment 1041.2: rim 5%; clay red; layer 104

    Resemblances between groups
      none

    Contradictions
      vessel 1041.1
        has more than one full rim, 120%: 1041.1 has 60%, 1041.3 has 60%
        was formed by
          line 1: 1041.1 + 1041.3

    Layers linked by joins
      none
    """

  expect_report("vessels", finds, "1041.1 + .3", 1, vessels)
}

const unknown_names = """
  fragment,layer,clay,rim
  1.1,9,grey,20
  1.2,unknown,Unknown,10
  1.3,UNKNOWN,,
  2.1, unknown ,unknown,5
  3.1,u/s,unknown ware,
  4.1,,,
  """

test "the word unknown mixes no clays and links no layers" with scenarios {
  vessels = """
    Vessels
      vessel 1.1: rim 30%; clay grey; layer 9
        1.1, 1.2, 1.3

    Unjoined fragments
      fragment 2.1: rim 5%; clay unknown; layer unknown
      fragment 3.1: rim 0%; clay unknown ware; layer u/s
      fragment 4.1: rim 0%; clay unknown; layer unknown

    Resemblances between groups
      vessel 1.1 may belong with fragment 2.1, by line 1: 1.3 ~ 2.1

    Contradictions
      none

    Layers linked by joins
      none
    """

  expect_report("vessels", unknown_names, "1.1 + .2 + .3 ~ 2.1", 0, vessels)
}

test "the word unknown is counted as a blank is" with scenarios {
  pots = """
    Probable pots
      pot 1.1: rim 35%; clay grey; layer 9
        vessel 1.1, fragment 2.1

    Doubtful chains
      none

    Contradictions
      none

    Count by layer
      layer 9, clay grey: fragments 1; rim 20%; pots 1
      layer u/s, clay unknown ware: fragments 1; rim 0%; pots 1
      no known layer, clay grey: fragments 3; rim 15%; pots 0
      no known layer, no known clay: fragments 1; rim 0%; pots 1

    Count by clay
      clay grey: fragments 4; rim 35%; pots 1
      clay unknown ware: fragments 1; rim 0%; pots 1
      no known clay: fragments 1; rim 0%; pots 1
      total: fragments 6; rim 35%; pots 3
    """

  expect_report("pots", unknown_names, "1.1 + .2 + .3 ~ 2.1", 0, pots)
}

const odd_names = [
  `fragment,layer,clay,rim`,
  `1.1,3,"grey, sandy",10`,
  `1.2,"1, 2",red,`,
  `2.1,pit; top,buff,5`,
  `2.2,"pit ""A""",buff,`,
  `3.1,"""B""","red, 2"" band",`,
].join("\n")

test "vessels quotes a name that could pass for several" with scenarios {
  vessels = """
    Vessels
      vessel 1.1 (flagged): rim 10%; clays "grey, sandy", red; layers 3, "1, 2"
        1.1, 1.2
      vessel 2.1: rim 5%; clay buff; layers pit "A", "pit; top"
        2.1, 2.2

    Unjoined fragments
      fragment 3.1: rim 0%; clay "red, 2"" band"; layer \"\"\"B\"\"\"

    Resemblances between groups
      none

    Contradictions
      vessel 1.1
        mixes clays: 1.1 is "grey, sandy", 1.2 is red
        was formed by
          line 1: 1.1 + 1.2

    Layers linked by joins
      layers 3, "1, 2": vessel 1.1 (flagged)
      layers pit "A", "pit; top": vessel 2.1
    """

  expect_report("vessels", odd_names, "1.1 + .2\n2.1 + .2", 1, vessels)
}

test "pots quotes a name that could pass for several, and keeps its order" with scenarios {
  pots = """
    Probable pots
      none

    Doubtful chains
      none

    Contradictions
      none

    Count by layer
      layer 3, clay "grey, sandy": fragments 1; rim 10%; pots 1
      layer \"\"\"B\"\"\", clay "red, 2"" band": fragments 1; rim 0%; pots 1
      layer "1, 2", clay red: fragments 1; rim 0%; pots 1
      layer pit "A", clay buff: fragments 1; rim 0%; pots 1
      layer "pit; top", clay buff: fragments 1; rim 5%; pots 0

    Count by clay
      clay buff: fragments 2; rim 5%; pots 1
      clay "grey, sandy": fragments 1; rim 10%; pots 1
      clay red: fragments 1; rim 0%; pots 1
      clay "red, 2"" band": fragments 1; rim 0%; pots 1
      total: fragments 5; rim 15%; pots 4
    """

  expect_report("pots", odd_names, "2.1 + .2", 0, pots)
}

test "case and leading zeros tell names apart, but spaces and encodings don't" with scenarios {
  finds = [
    "",
    "Rim,weight, Clay,LAYER,fragment",
    "12.5,80,gr\u{e8}s,9,3.1",
    ",,,,",
    ",15, gre\u{300}s ,009,3.2",
    "0.6,4,Gr\u{e8}s,9,4.1",
  ].join("\r\n")

  pots = """
    Probable pots
      pot 3.1: rim 12.5%; clay grès; layers 009, 9
        fragment 3.1, fragment 3.2

    Doubtful chains
      none

    Contradictions
      none

    Count by layer
      layer 009, clay grès: fragments 1; rim 0%; pots 1
      layer 9, clay Grès: fragments 1; rim 0.6%; pots 1
      layer 9, clay grès: fragments 1; rim 12.5%; pots 0

    Count by clay
      clay Grès: fragments 1; rim 0.6%; pots 1
      clay grès: fragments 2; rim 12.5%; pots 1
      total: fragments 3; rim 13.1%; pots 2
    """

  expect_report("pots", "{finds}\r", "3.1 ~ .2", 0, pots)
}
