Probable pots
  pot 1041.1: rim 32.5%; clay grey; layers 101, 104
    vessel 1041.1, fragment 1057.4

Doubtful chains
  none

Contradictions
  vessel 1102.1
    has more than one full rim, 115%: 1102.1 has 60%, 1102.2 has 55%
    was formed by
      line 3: 1102.1 + 1102.2

Count by layer
  layer 101, clay grey: fragments 2; rim 20%; pots 1
  layer 104, clay grey: fragments 2; rim 12.5%; pots 0
  layer 110, clay red: fragments 2; rim 115%; pots 1

Count by clay
  clay grey: fragments 4; rim 32.5%; pots 1
  clay red: fragments 2; rim 115%; pots 1
  total: fragments 6; rim 147.5%; pots 2
