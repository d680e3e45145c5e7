// Reads the start of a file that may be in any of Unicode's encodings.

pub const byte_order_mark = '\u{FEFF}'
pub const max_char_bytes = 4

// UTF-32 comes first, because its little-endian mark begins with UTF-16's.
pub type Encoding = utf32_le | utf32_be | utf16_le | utf16_be | utf8

// A file is taken to be UTF-8 unless its byte-order mark says otherwise.
pub fn detect(start: [u8]) -> Encoding {
  for found in Encoding.all {
    if found.first_char(start) is some((first, _)) and first == byte_order_mark { return found }
  }

  :utf8
}

// The first character and its size in bytes. It's none for invalid bytes or a surrogate pair.
pub fn Encoding.first_char(self, bytes: [u8]) -> (Char, Size)? {
  match self {
    :utf32_le => (try Char.of(try bytes.le32(0)), 4)
    :utf32_be => (try Char.of(try bytes.be32(0)), 4)
    :utf16_le => (try Char.of(try bytes.le16(0)), 2)
    :utf16_be => (try Char.of(try bytes.be16(0)), 2)
    :utf8 => bytes.decode_char(0)
  }
}
