test "notes read back, unless a byte is changed or they're cut short" (notes: Notes, pick: Size) {
  var file = encode(notes)
  expect decode(file) == notes

  at = pick % file.size
  expect decode(file[..at]) is none
  file[at] ^= 1
  expect decode(file) is none
}
