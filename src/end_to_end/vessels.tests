// The whole report that `vessels` prints, on digs that are written out by hand.
import server/scenarios
import /src/main { expect_report }

test "a slip can be retracted, and a retracted join can be made again" with scenarios {
  finds = """
    fragment,layer,clay,rim
    41.10,10,grey,33.34
    41.2,9,grey,33.33
    41.1,9,,33.33
    50.1,10,red,
    """

  notes = """
    41.1 + .2
    retract 41.2 + .1
    retract 41.1 + .2
    41.2 + .1 + .10
    50.1 + .1 + .9
    retract 50.9 + .1 + .1
    """

  vessels = """
    Vessels
      vessel 41.1: rim 100%; clay grey; layers 9, 10
        41.1, 41.2, 41.10

    Unjoined fragments
      fragment 50.1: rim 0%; clay red; layer 10

    Resemblances between groups
      none

    Contradictions
      none

    Layers linked by joins
      layers 9, 10: vessel 41.1
    """

  expect_report("vessels", finds, notes, 0, vessels)
}

test "vessels gives every objection to a resemblance, and cites the first !" with scenarios {
  finds = """
    fragment,layer,clay,rim
    1.1,7,grey,60
    1.2,,,
    1.3,8,grey,
    2.1,8,,
    2.2,8,red,45
    """

  notes = """
    1.1 + .2 + .3 ~ .1
    2.1 + .2
    2.1 ~ 1.2
    2.2 ! 1.3
    1.1 ! 2.1
    """

  vessels = """
    Vessels
      vessel 1.1: rim 60%; clay grey; layers 7, 8
        1.1, 1.2, 1.3
      vessel 2.1: rim 45%; clay red; layer 8
        2.1, 2.2

    Unjoined fragments
      none

    Resemblances between groups
      vessel 2.1 may belong with vessel 1.1, by line 3: 2.1 ~ 1.2 (flagged)

    Contradictions
      vessel 2.1 may belong with vessel 1.1, by line 3: 2.1 ~ 1.2
        but together they have more than one full rim, 105%
        but their clays differ
        but they can't share a pot, by line 4: 2.2 ! 1.3

    Layers linked by joins
      layers 7, 8: vessel 1.1
    """

  expect_report("vessels", finds, notes, 1, vessels)
}
