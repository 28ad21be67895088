test "the numbers on each side of a power of ten are written in full" {
  number = 10.pow(each(0..19)) - each(0, 1)
  var out = [u8('?'); 24], at: Size = 2
  put_number(edit out, edit at, number)
  expect out[..at] == "??{number}"
}
