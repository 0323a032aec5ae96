test "a list keeps repeats, and refuses what could be read two ways" {
  expect amounts(each("25, $25, 28.50", "25 25 28.5,", "25 , 25 , 28.5")) == some([25, 25, 28.50])
  expect amounts(" ") == some([])
  expect amounts(each("90,100", "25 and 28")) is none
}

test "a no-break space beside an amount is ignored, and doesn't cut one in two" {
  expect amounts(each("28\u{a0}, 25", "28\u{a0} 25", "28, \u{a0} 25", "\u{a0}28,\u{a0}25,\u{a0}"))
    == some([28, 25])
  expect amounts(each("1\u{a0}200", "1\u{a0}.50", "1.\u{a0}50", "25, 1\u{a0}200")) is none
}

test "a comma needs a space after it that can be seen" {
  expect amounts(each("25,,", ",25", "25 ,28", "90,\u{feff}100", "90,\u{200b}100")) is none
}

test "an amount is added after a no-break space as it is after an ordinary one" {
  expect with_added(each("28\u{a0}", "\u{a0}28", "28,\u{a0}"), 30) == "28, 30"
}
