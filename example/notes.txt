1041.1 + .2 + '57.3 ~ .4    # a grey jar
1057.4 + '102.1
1102.1 + .2
retract 1057.4 + '102.1     # the break doesn't match
