const header = "fragment,layer,clay,rim\n"

fn mistakes_in(text: Str) -> List<Text> {
  _ = read_finds(text) catch refusal { return refusal.messages }
  []
}

test "finds are sorted by number, and blank cells are allowed" {
  expect read_finds("{header}10.1,pit 4,grey,12.5\n,,,\n9.10, , ,\n 9.02 ,5\u{a0},red,100\n") == [
    Find { fragment: Fragment { bag: 9, piece: 2 }, layer: "5", clay: "red", rim: 100 },
    Find { fragment: Fragment { bag: 9, piece: 10 }, layer: none, clay: none, rim: 0 },
    Find { fragment: Fragment { bag: 10, piece: 1 }, layer: "pit 4", clay: "grey", rim: 12.5 },
  ]
}

test "columns are found by name, and others are ignored" {
  expect read_finds("\u{feff}Rim,weight, Clay,LAYER,fragment\r\n5,80,\"red, coarse\",2,1.1\r\n")
    == [Find { fragment: Fragment { bag: 1, piece: 1 }, layer: "2", clay: "red, coarse", rim: 5 }]
  expect mistakes_in("fragment,rim\n")
    == ["the finds list has no column named layer", "the finds list has no column named clay"]
  expect mistakes_in("fragment,layer,clay,rim,Rim\n1.1,a,b,5,90\n").size == 1
  expect not mistakes_in("").is_empty()
}

test "a share of rim is never rounded or clamped" {
  expect mistakes_in("{header}1.1,a,b,{each("100.01", "-1", "33.333", "half", "50%")}")
    == ["finds line 2: rim has to be a percentage from 0 to 100, with at most two decimals"]
}

test "every bad row is reported" {
  expect mistakes_in("{header}1.1,a,b,0\n.2,a,b,0\n1.2 x,a,b,0\n01.1,a,b,0\n1.3,a\n") == [
    "finds line 3: expected a fragment, such as 1041.3",
    "finds line 4: expected a fragment, such as 1041.3",
    "finds line 5: 1.1 is already on line 2",
    "finds line 6: {csv.ErrorKind.wrong_cell_count.message()}",
  ]
}
