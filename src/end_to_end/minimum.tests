// The whole report that `vessels --min-fragments` prints, on digs that are written out by hand.
import server/scenarios { run_command }
import /src/main { expect_report, refused, with_files }

const jar_and_pairs = """
  fragment,layer,clay,rim
  1041.1,101,grey,20
  1041.2,101,grey,
  1057.3,104,grey,12.5
  1057.4,104,grey,
  1102.1,110,red,10
  1102.2,111,red,5
  1102.3,110,red,2.25
  1130.1,101,buff,
  1130.2,104,buff,
  """

const jar_notes = "1041.1 + .2 + '57.3 ~ .4\n1102.1 + .2 ~ .3\n1130.1 + .2"

const three_bags = """
  fragment,layer,clay,rim
  5.1,1,grey,10
  5.2,1,grey,
  5.3,2,grey,
  6.1,3,red,
  6.2,3,red,15
  6.3,4,red,
  7.1,3,buff,
  """

test "a minimum of 1 leaves nothing out" with scenarios {
  finds = """
    fragment,layer,clay,rim
    5.1,1,grey,10
    5.2,1,grey,
    7.1,3,buff,
    """

  notes = "5.1 + .2"
  vessels = """
    Vessels
      vessel 5.1: rim 10%; clay grey; layer 1
        5.1, 5.2

    Unjoined fragments
      fragment 7.1: rim 0%; clay buff; layer 3

    Resemblances between groups
      none

    Contradictions
      none

    Layers linked by joins
      none

    Left out
      none
    """

  expect_report("vessels --min-fragments 1", finds, notes, 0, vessels)
}

test "a minimum of 2 keeps the pairs" with scenarios {
  vessels = """
    Vessels
      vessel 1041.1: rim 32.5%; clay grey; layers 101, 104
        1041.1, 1041.2, 1057.3
      vessel 1102.1: rim 15%; clay red; layers 110, 111
        1102.1, 1102.2
      vessel 1130.1: rim 0%; clay buff; layers 101, 104
        1130.1, 1130.2

    Unjoined fragments
      none

    Resemblances between groups
      vessel 1041.1 may belong with fragment 1057.4, by line 1: 1057.3 ~ 1057.4
      vessel 1102.1 may belong with fragment 1102.3, by line 2: 1102.2 ~ 1102.3

    Contradictions
      none

    Layers linked by joins
      layers 101, 104: vessel 1041.1, vessel 1130.1
      layers 110, 111: vessel 1102.1

    Left out
      groups 2; fragments 2; rim 2.25%
    """

  expect_report("vessels --min-fragments 2", jar_and_pairs, jar_notes, 0, vessels)
}

test "a minimum of 3 leaves out the pairs and the stray sherds" with scenarios {
  vessels = """
    Vessels
      vessel 1041.1: rim 32.5%; clay grey; layers 101, 104
        1041.1, 1041.2, 1057.3

    Unjoined fragments
      none

    Resemblances between groups
      vessel 1041.1 may belong with fragment 1057.4, by line 1: 1057.3 ~ 1057.4

    Contradictions
      none

    Layers linked by joins
      layers 101, 104: vessel 1041.1

    Left out
      groups 4; fragments 6; rim 17.25%
    """

  expect_report("vessels --min-fragments 3", jar_and_pairs, jar_notes, 0, vessels)
}

test "the largest minimum leaves just a stray retraction" with scenarios {
  notes = "5.1 + .2 + .3\nretract 6.1 + .2"
  vessels = """
    Vessels
      none

    Unjoined fragments
      none

    Resemblances between groups
      none

    Contradictions
      line 2 retracts 6.1 + 6.2, which no earlier line says

    Layers linked by joins
      none

    Left out
      groups 5; fragments 7; rim 25%
    """

  expect_report("vessels --min-fragments 1000000", three_bags, notes, 1, vessels)
}

test "a minimum keeps the contradictions of what's listed" with scenarios {
  finds = """
    fragment,layer,clay,rim
    20.1,7,grey,30
    20.2,7,grey,
    20.3,8,red,
    21.1,7,grey,80
    30.1,9,buff,
    30.2,9,red,
    """

  notes = "20.1 + .2 + .3\n21.1 ~ 20.1\n30.1 ~ .2"
  vessels = """
    Vessels
      vessel 20.1 (flagged): rim 30%; clays grey, red; layers 7, 8
        20.1, 20.2, 20.3

    Unjoined fragments
      none

    Resemblances between groups
      fragment 21.1 may belong with vessel 20.1, by line 2: 21.1 ~ 20.1 (flagged)

    Contradictions
      vessel 20.1
        mixes clays: 20.1 is grey, 20.2 is grey, 20.3 is red
        was formed by
          line 1: 20.1 + 20.2
          line 1: 20.2 + 20.3
      fragment 21.1 may belong with vessel 20.1, by line 2: 21.1 ~ 20.1
        but together they have more than one full rim, 110%

    Layers linked by joins
      layers 7, 8: vessel 20.1 (flagged)

    Left out
      groups 3; fragments 3; rim 80%
    """

  expect_report("vessels --min-fragments 3", finds, notes, 1, vessels)
}

test "a retracted join doesn't count toward the minimum" with scenarios {
  notes = "5.1 + .2 + .3\n6.1 + .2 + .3 ~ 7.1\nretract 6.2 + .3"
  vessels = """
    Vessels
      vessel 5.1: rim 10%; clay grey; layers 1, 2
        5.1, 5.2, 5.3

    Unjoined fragments
      none

    Resemblances between groups
      none

    Contradictions
      none

    Layers linked by joins
      layers 1, 2: vessel 5.1

    Left out
      groups 3; fragments 4; rim 15%
    """

  expect_report("vessels --min-fragments 3", three_bags, notes, 0, vessels)
}

test "a mistake about a small group is still refused" with scenarios {
  notes = "{jar_notes}\n1130.2 ~ .9\n"
  with_files(jar_and_pairs, notes, () => {
    expect run_command("vessels --min-fragments 3 finds notes")
      == refused(2, ["notes line 4: 1130.9 isn't in the finds list"])
  })
}
