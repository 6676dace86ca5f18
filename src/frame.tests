test "a record reads back" (record: List<u8>) { expect unwrap(wrap(record)) == record[..] }

test "a frame that's changed, cut or extended is refused" (record: List<u8>, at: u16, flip: u8) {
  var framed = wrap(record)
  index = Int(at) % framed.size
  expect unwrap(framed[..index]) is none
  expect unwrap(framed + [flip]) is none
  framed[index] ^= max(flip, 1)
  expect unwrap(framed) is none
}

expect unwrap([0; 12]) is none
