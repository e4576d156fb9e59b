test "a list has an ID on each line, in order, without blanks or repeats" {
  expect from_list("\u{feff}B 2\r\n\n  A-1\u{a0}\n \nB 2\nC,3").keys() == ["B 2", "A-1", "C,3"]
}

expect from_list("").is_empty()
