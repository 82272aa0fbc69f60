// The whole report that `pots` prints, on digs that are written out by hand.
import server/scenarios
import /src/main { expect_report }

test "pots lists a contradiction as vessels does, and counts the flagged vessel" with scenarios {
  finds = """
    fragment,layer,clay,rim
    1041.1,101,grey,20
    1041.2,101,grey,
    1057.3,104,grey,12.5
    1057.4,104,grey,
    1102.1,110,red,60
    1102.2,110,red,55
    """

  notes = """
    1041.1 + .2 + '57.3 ~ .4    # a grey jar
    1057.4 + '102.1
    1102.1 + .2
    retract 1057.4 + '102.1     # the break doesn't match
    """

  pots = """
    Probable pots
      pot 1041.1: rim 32.5%; clay grey; layers 101, 104
        vessel 1041.1, fragment 1057.4

    Doubtful chains
      none

    Contradictions
      vessel 1102.1
        has more than one full rim, 115%: 1102.1 has 60%, 1102.2 has 55%
        was formed by
          line 3: 1102.1 + 1102.2

    Count by layer
      layer 101, clay grey: fragments 2; rim 20%; pots 1
      layer 104, clay grey: fragments 2; rim 12.5%; pots 0
      layer 110, clay red: fragments 2; rim 115%; pots 1

    Count by clay
      clay grey: fragments 4; rim 32.5%; pots 1
      clay red: fragments 2; rim 115%; pots 1
      total: fragments 6; rim 147.5%; pots 2
    """

  expect_report("pots", finds, notes, 1, pots)
}

test "pots counts unknown layers and clays, and breaks a tie" with scenarios {
  finds = """
    fragment,layer,clay,rim
    5.1,9,,33.33
    5.2,10,red,33.33
    5.10,10,,33.34
    6.1,,buff,5
    6.2,,,
    6.3,pit 4,buff,
    7.1,10,buff,
    7.2,9,buff,2.5
    8.1,,,10
    8.2,9,,
    """

  notes = """
    5.10 ~ .2 ~ .1
    6.1 + .2 ~ .3
    7.1 + .2
    5.1 ! 6.1
    """

  pots = """
    Probable pots
      pot 5.1: rim 100%; clay red; layers 9, 10
        fragment 5.1, fragment 5.2, fragment 5.10
      pot 6.1: rim 5%; clay buff; layer pit 4
        vessel 6.1, fragment 6.3

    Doubtful chains
      none

    Contradictions
      none

    Count by layer
      layer 9, clay buff: fragments 1; rim 2.5%; pots 1
      layer 9, clay red: fragments 1; rim 33.33%; pots 0
      layer 9, no known clay: fragments 1; rim 0%; pots 1
      layer 10, clay buff: fragments 1; rim 0%; pots 0
      layer 10, clay red: fragments 2; rim 66.67%; pots 1
      layer pit 4, clay buff: fragments 1; rim 0%; pots 1
      no known layer, clay buff: fragments 2; rim 5%; pots 0
      no known layer, no known clay: fragments 1; rim 10%; pots 1

    Count by clay
      clay buff: fragments 5; rim 7.5%; pots 2
      clay red: fragments 3; rim 100%; pots 1
      no known clay: fragments 2; rim 10%; pots 2
      total: fragments 10; rim 117.5%; pots 5
    """

  expect_report("pots", finds, notes, 0, pots)
}

test "pots judges a chain whole, where vessels judges each resemblance alone" with scenarios {
  finds = """
    fragment,layer,clay,rim
    1.1,101,grey,40
    1.2,101,grey,40
    1.3,102,grey,20.01
    2.1,101,red,
    2.2,101,,
    2.3,101,buff,
    3.1,102,grey,
    3.2,102,grey,
    3.3,102,grey,
    """

  notes = """
    1.1 ~ .2 ~ .3
    2.1 ~ .2 ~ .3
    3.1 ~ .2 ~ .3
    3.3 ! .1
    """

  pots = """
    Probable pots
      none

    Doubtful chains
      chain 1.1: rim 100.01%; clay grey; layers 101, 102
        fragment 1.1, fragment 1.2, fragment 1.3
        has more than one full rim
        was formed by
          line 1: 1.1 ~ 1.2
          line 1: 1.2 ~ 1.3
      chain 2.1: rim 0%; clays buff, red; layer 101
        fragment 2.1, fragment 2.2, fragment 2.3
        mixes clays
        was formed by
          line 2: 2.1 ~ 2.2
          line 2: 2.2 ~ 2.3
      chain 3.1: rim 0%; clay grey; layer 102
        fragment 3.1, fragment 3.2, fragment 3.3
        has fragments that can't share a pot, by line 4: 3.3 ! 3.1
        was formed by
          line 3: 3.1 ~ 3.2
          line 3: 3.2 ~ 3.3

    Contradictions
      none

    Count by layer
      layer 101, clay buff: fragments 1; rim 0%; pots 1
      layer 101, clay grey: fragments 2; rim 80%; pots 2
      layer 101, clay red: fragments 1; rim 0%; pots 1
      layer 101, no known clay: fragments 1; rim 0%; pots 1
      layer 102, clay grey: fragments 4; rim 20.01%; pots 4

    Count by clay
      clay buff: fragments 1; rim 0%; pots 1
      clay grey: fragments 6; rim 100.01%; pots 6
      clay red: fragments 1; rim 0%; pots 1
      no known clay: fragments 1; rim 0%; pots 1
      total: fragments 9; rim 100.01%; pots 9
    """

  vessels = """
    Vessels
      none

    Unjoined fragments
      fragment 1.1: rim 40%; clay grey; layer 101
      fragment 1.2: rim 40%; clay grey; layer 101
      fragment 1.3: rim 20.01%; clay grey; layer 102
      fragment 2.1: rim 0%; clay red; layer 101
      fragment 2.2: rim 0%; clay unknown; layer 101
      fragment 2.3: rim 0%; clay buff; layer 101
      fragment 3.1: rim 0%; clay grey; layer 102
      fragment 3.2: rim 0%; clay grey; layer 102
      fragment 3.3: rim 0%; clay grey; layer 102

    Resemblances between groups
      fragment 1.1 may belong with fragment 1.2, by line 1: 1.1 ~ 1.2
      fragment 1.2 may belong with fragment 1.3, by line 1: 1.2 ~ 1.3
      fragment 2.1 may belong with fragment 2.2, by line 2: 2.1 ~ 2.2
      fragment 2.2 may belong with fragment 2.3, by line 2: 2.2 ~ 2.3
      fragment 3.1 may belong with fragment 3.2, by line 3: 3.1 ~ 3.2
      fragment 3.2 may belong with fragment 3.3, by line 3: 3.2 ~ 3.3

    Contradictions
      none

    Layers linked by joins
      none
    """

  expect_report("vessels", finds, notes, 0, vessels)
  expect_report("pots", finds, notes, 1, pots)
}

test "pots gives every reason to doubt a chain" with scenarios {
  finds = """
    fragment,layer,clay,rim
    1.1,101,grey,60
    1.2,101,red,50
    1.3,102,,
    2.1,102,grey,5
    2.2,102,,
    """

  notes = """
    1.1 + .2 + .3
    2.2 ~ 1.3 ~ .1
    1.1 ! .3
    2.1 ~ .2
    1.3 ~ 2.2
    2.1 ! 1.2
    """

  pots = """
    Probable pots
      none

    Doubtful chains
      chain 1.1: rim 115%; clays grey, red; layers 101, 102
        vessel 1.1 (flagged), fragment 2.1, fragment 2.2
        has more than one full rim
        mixes clays
        has fragments that can't share a pot, by line 3: 1.1 ! 1.3
        has fragments that can't share a pot, by line 6: 2.1 ! 1.2
        was formed by
          line 2: 2.2 ~ 1.3
          line 4: 2.1 ~ 2.2
          line 5: 1.3 ~ 2.2

    Contradictions
      vessel 1.1
        has more than one full rim, 110%: 1.1 has 60%, 1.2 has 50%
        mixes clays: 1.1 is grey, 1.2 is red
        has fragments that can't share a pot, by line 3: 1.1 ! 1.3
        was formed by
          line 1: 1.1 + 1.2
          line 1: 1.2 + 1.3

    Count by layer
      layer 101, mixed clays: fragments 2; rim 110%; pots 1
      layer 102, clay grey: fragments 1; rim 5%; pots 1
      layer 102, mixed clays: fragments 1; rim 0%; pots 0
      layer 102, no known clay: fragments 1; rim 0%; pots 1

    Count by clay
      clay grey: fragments 1; rim 5%; pots 1
      mixed clays: fragments 3; rim 110%; pots 1
      no known clay: fragments 1; rim 0%; pots 1
      total: fragments 5; rim 115%; pots 3
    """

  expect_report("pots", finds, notes, 1, pots)
}

test "pots leaves out what's retracted" with scenarios {
  finds = """
    fragment,layer,clay,rim
    1.1,101,grey,50
    1.2,101,grey,30
    1.3,102,,60
    1.4,102,red,
    """

  notes = """
    1.1 ~ .2 ~ .3 + .4
    1.1 ! .2
    retract 1.3 ~ .2 ! .1
    retract 1.3 + .4
    1.4 ~ .3
    """

  pots = """
    Probable pots
      pot 1.1: rim 80%; clay grey; layer 101
        fragment 1.1, fragment 1.2
      pot 1.3: rim 60%; clay red; layer 102
        fragment 1.3, fragment 1.4

    Doubtful chains
      none

    Contradictions
      none

    Count by layer
      layer 101, clay grey: fragments 2; rim 80%; pots 1
      layer 102, clay red: fragments 2; rim 60%; pots 1

    Count by clay
      clay grey: fragments 2; rim 80%; pots 1
      clay red: fragments 2; rim 60%; pots 1
      total: fragments 4; rim 140%; pots 2
    """

  expect_report("pots", finds, notes, 0, pots)
}

test "pots gives a total even if there are no finds" with scenarios {
  finds = "fragment,layer,clay,rim"
  notes = "# nothing mended yet"
  pots = """
    Probable pots
      none

    Doubtful chains
      none

    Contradictions
      none

    Count by layer
      none

    Count by clay
      total: fragments 0; rim 0%; pots 0
    """

  expect_report("pots", finds, notes, 0, pots)
}
