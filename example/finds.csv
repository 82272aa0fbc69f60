fragment,layer,clay,rim
1041.1,101,grey,20
1041.2,101,grey,
1057.3,104,grey,12.5
1057.4,104,grey,
1102.1,110,red,60
1102.2,110,red,55
