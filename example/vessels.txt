Vessels
  vessel 1041.1: rim 32.5%; clay grey; layers 101, 104
    1041.1, 1041.2, 1057.3
  vessel 1102.1 (flagged): rim 115%; clay red; layer 110
    1102.1, 1102.2

Unjoined fragments
  fragment 1057.4: rim 0%; clay grey; layer 104

Resemblances between groups
  vessel 1041.1 may belong with fragment 1057.4, by line 1: 1057.3 ~ 1057.4

Contradictions
  vessel 1102.1
    has more than one full rim, 115%: 1102.1 has 60%, 1102.2 has 55%
    was formed by
      line 3: 1102.1 + 1102.2

Layers linked by joins
  layers 101, 104: vessel 1041.1
