// What a saved file holds: a checksum, and then a value in Stet's binary format. That format has no
// words in it, so a look at the file doesn't give the secret away.
import bytes { Bytes }
import crc
import ./app { Snapshot }

pub data SavedGame { workbench: Snapshot }

pub SavedGame is Bytes { is_saved = true }

const checksum_size = 4

pub fn encode<T: Bytes<bytes.Anywhere>>(value: T) -> List<u8> {
  body = bytes.encode(value)
  var contents = List<u8>()
  contents.put_be32(crc.crc32(0, body))
  contents + body
}

// Returns none if the contents have been cut short or changed.
pub fn decode<T: Bytes<bytes.Anywhere>>(contents: [u8]) -> T? {
  checksum = try contents.be32(0)
  body = contents[checksum_size..]
  if crc.crc32(0, body) == checksum { bytes.try_decode<T>(body) } else { none }
}
