// Puts a size and a checksum in front of some bytes, so that damage to them shows.
//
// The size catches bytes that were cut off or added, which a checksum alone would only catch most
// of the time. Users keep what this writes, so the layout can't change.

import crc

// The contents' size in 8 bytes, and their CRC-32 in 4.
const header_size = 12

pub fn wrap(contents: [u8]) -> List<u8> {
  claim is_intact(result) and contents_of(result) == contents

  var out = List<u8>()
  out.put_be64(u64(contents.size))
  out.put_be32(crc.crc32(0, contents))
  out.extend(contents)
  out
}

// Returns none if the bytes have been damaged.
pub fn unwrap(wrapped: [u8]) -> [u8]? {
  claim (result is not none) == is_intact(wrapped)
  claim if result is some(contents) { contents == contents_of(wrapped) }

  contents = try wrapped.slice(header_size, wrapped.size)
  if wrapped.be64(0) != u64(contents.size) or wrapped.be32(8) != crc.crc32(0, contents) {
    return none
  }

  contents
}

pub spec fn contents_of(wrapped: [u8]) -> [u8] { wrapped[min(header_size, wrapped.size)..] }

pub spec fn is_intact(wrapped: [u8]) -> Bool {
  wrapped.size >= header_size
    and big_endian(wrapped[..8]) == contents_of(wrapped).size
    and big_endian(wrapped[8..header_size]) == crc.crc32_of(0, contents_of(wrapped))
}

// Whether `other` is `original` cut short, added to, or changed in one byte.
pub spec fn is_damaged_copy(other: [u8], original: [u8]) -> Bool {
  other != original
    and (other.is_prefix_of(original)
      or original.is_prefix_of(other)
      or any at in 0..min(other.size, original.size) {
        other == original.with_item_at(at, other[at])
      })
}

pub proof fn damage_shows(other: [u8], original: [u8]) {
  require is_intact(original), is_damaged_copy(other, original)

  claim not is_intact(other)

  prove every at in 0..min(other.size, original.size) {
    if other == original.with_item_at(at, other[at]) { not is_intact(other) }
  } by {
    change_shows(original, at, other[at])
  }
}

proof fn change_shows(original: [u8], at: Int, byte: u8) {
  require is_intact(original), 0 <= at < original.size

  claim is_intact(original.with_item_at(at, byte)) == (byte == original[at])

  if at >= header_size {
    crc.crc32_shows_change(0, contents_of(original), at - header_size, byte)
  }
}
