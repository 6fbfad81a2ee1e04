// Decodes a log that's in UTF-16.

pub table Fault | message: LogLine {
  odd_size      | "it starts as UTF-16, but has an odd number of bytes"
  half_pair     | "it starts as UTF-16, but has half a surrogate pair"
}

pub Fault is Shown {
  fn text(self) -> LogLine { @message }
}

pub fn has_byte_order_mark(bytes: [u8]) -> Bool { bytes is [0xff, 0xfe, ..] | [0xfe, 0xff, ..] }

// The text still starts with its byte order mark.
pub fn decode(bytes: [u8]) -> Text {
  require has_byte_order_mark(bytes)

  if bytes.size % 2 != 0 { fail Fault.odd_size }
  is_big_endian = bytes[0] == 0xfe
  units = List.filled_by(bytes.size / 2, index => {
    if is_big_endian { bytes.load_be16(2 * index) } else { bytes.load_le16(2 * index) }
  })

  if has_half_pair(units) { fail Fault.half_pair }
  Text.from_utf16(units)
}

fn has_half_pair(units: [u16]) -> Bool {
  var follows_high = false
  for unit in units {
    is_low = unit is 0xdc00..=0xdfff
    if is_low != follows_high { return true }
    follows_high = unit is 0xd800..=0xdbff
  }

  follows_high
}
