// 0xcbf43926 is the published check value of CRC-32.
expect wrap("123456789") == concat([[0, 0, 0, 0, 0, 0, 0, 9, 0xcb, 0xf4, 0x39, 0x26], "123456789"])

test "any bytes come back as they were" (contents: List<u8>) {
  expect unwrap(wrap(contents)) == contents[..]
}

test "bytes that are cut short, added to or changed are refused" (contents: List<u8>, noise: u8) {
  wrapped = wrap(contents)
  expect unwrap(wrapped + [noise]) is none
  for at, byte in wrapped {
    expect unwrap(wrapped[..at]) is none

    var changed = copy wrapped
    changed[at] = noise
    expect (unwrap(changed) is none) == (noise != byte)
  }
}
