// The bytes of a save, as FORMAT.md lays them out. Saves are kept for years, so any change to them
// needs a new version, and the old ones still have to be read.
import crc
import ./contents { Contents, Square }

// The letters TCCANVAS, lowest byte first.
const signature: u64 = 0x5341_564e_4143_4354
const version: u32 = 1

pub fn encode(saved: Contents) -> List<u8> {
  var bytes = List<u8>()
  bytes.put_le64(signature)
  bytes.put_le32(version)
  bytes.put_le32(u32(saved.squares.size))
  bytes.put_le64(u64(saved.pictures.size - 1))
  for Square { level, word } in saved.squares {
    bytes.push(level)
    bytes.put_le64(word)
  }

  for number in saved.pictures { bytes.put_le16(number) }
  bytes.put_le32(crc.crc32(0, bytes))
  bytes
}
