test "a list keeps repeats, and refuses what could be read two ways" {
  expect amounts(each("25, $25, 28.50", "25 25 28.5,", "25 , 25 , 28.5")) == some([25, 25, 28.50])
  expect amounts(" ") == some([])
  expect amounts(each("90,100", "25 and 28")) is none
}
