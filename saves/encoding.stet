// The bytes of a save, as FORMAT.md lays them out. Saves are kept for years, so any change to them
// needs a new version, and the old ones still have to be read.
import crc
import ./contents { Contents, Number, SavedSquare }

// The letters TCCANVAS, lowest byte first.
const signature: u64 = 0x5341_564e_4143_4354
const version: u32 = 1

const version_at = 8
const square_count_at = 12
const listed_count_at = 16
const header_size = 24

const square_size = 9
const number_size = 2
const checksum_size = 4

// The bytes meet all the rules in FORMAT.md. Its numbers are written out again here, so that a slip
// in the constants above can't change what's claimed.
pub spec fn is_save(bytes: [u8]) -> Bool {
  is_framed(bytes) and contents.follows_rules(squares_in(bytes), pictures_in(bytes))
}

// These are rules 1 to 3.
pub spec fn is_framed(bytes: [u8]) -> Bool {
  bytes.size >= 30
    and bytes[..8] == "TCCANVAS".bytes
    and bytes.load_le32(8) == 1
    and bytes.size == 30 + 9 * Int(bytes.load_le32(12)) + 2 * Int(bytes.load_le64(16))
    and bytes.load_le32(bytes.size - 4) == crc.crc32_of(0, bytes[..bytes.size - 4])
}

pub spec fn squares_in(bytes: [u8]) -> [SavedSquare] {
  if not is_framed(bytes) { return [] }

  range_list(0, bytes.load_le32(12)).map(i => SavedSquare {
    level: bytes.get(24 + 9 * i) else 0,
    word: bytes.le64(25 + 9 * i) else 0,
  })
}

pub spec fn pictures_in(bytes: [u8]) -> [Number] {
  if not is_framed(bytes) { return [] }

  start = 24 + 9 * Int(bytes.load_le32(12))
  range_list(0, Int(bytes.load_le64(16)) + 1).map(i => bytes.le16(start + 2 * i) else 0)
}

pub fn encode(saved: Contents) -> List<u8> {
  proved require contents.follows_rules(saved.squares, saved.pictures), saved.pictures.size > 0
  claim is_save(result), squares_in(result) == saved.squares, pictures_in(result) == saved.pictures

  var bytes = List<u8>()
  bytes.put_le64(signature)
  bytes.put_le32(version)
  bytes.put_le32(u32(saved.squares.size))
  bytes.put_le64(u64(saved.pictures.size - 1))
  spec header = bytes
  for i, SavedSquare { level, word } in saved.squares {
    invariant bytes.size == 24 + 9 * i, bytes[..24] == header, has_squares(bytes, saved.squares, i)

    bytes.push(level)
    bytes.put_le64(word)
  }

  spec start = bytes
  for i, number in saved.pictures {
    invariant bytes.size == start.size + 2 * i, bytes[..start.size] == start
    invariant every k in 0..i { bytes.load_le16(start.size + 2 * k) == saved.pictures[k] }

    bytes.put_le16(number)
  }

  bytes.put_le32(crc.crc32(0, bytes))
  bytes
}

spec fn has_squares(bytes: [u8], squares: [SavedSquare], count: Int) -> Bool {
  count <= squares.size
    and 24 + 9 * count <= bytes.size
    and (every k in 0..count {
      bytes[24 + 9 * k] == squares[k].level and bytes.load_le64(25 + 9 * k) == squares[k].word
    })
}

// Returns none for any bytes that `encode` wouldn't give for a canvas.
pub fn decode(bytes: [u8]) -> Contents? {
  claim (result is not none) == is_save(bytes)
  claim if result is some(saved) {
    saved.squares == squares_in(bytes) and saved.pictures == pictures_in(bytes)
  }

  claim never panics
  claim terminates

  if not is_intact(bytes) { return none }

  square_count = Int(bytes.load_le32(square_count_at))
  pictures_at = header_size + square_size * square_count
  saved = Contents {
    squares: List.filled_by(square_count, i => square_at(bytes, header_size + square_size * i)),
    pictures: List.filled_by(
      Int(bytes.load_le64(listed_count_at)) + 1,
      i => bytes.load_le16(pictures_at + number_size * i),
    ),
  }

  if saved.is_canonical() { saved } else { none }
}

// The bytes are of this version, as many as their counts call for, and match their checksum.
fn is_intact(bytes: [u8]) -> Bool {
  claim result == is_framed(bytes)

  if bytes.size < header_size { return false }
  if bytes.load_le64(0) != signature or bytes.load_le32(version_at) != version { return false }

  square_count = i128(bytes.load_le32(square_count_at))
  picture_count = i128(bytes.load_le64(listed_count_at)) + 1
  end = bytes.size - checksum_size
  end == header_size + square_size * square_count + number_size * picture_count
    and bytes.load_le32(end) == crc.crc32(0, bytes[..end])
}

fn square_at(bytes: [u8], at: Size) -> SavedSquare {
  SavedSquare { level: bytes[at], word: bytes.load_le64(at + 1) }
}

pub proof fn refuses_a_changed_byte(bytes: [u8], at: Int, byte: u8) {
  require is_save(bytes), 0 <= at < bytes.size, byte != bytes[at]
  claim not is_save(bytes.with_item_at(at, byte))

  end = bytes.size - 4
  if at < end { crc.crc32_shows_change(0, bytes[..end], at, byte) }
}

// So a save that's cut short is refused, and so is one with anything added.
pub proof fn no_save_starts_another(shorter: [u8], longer: [u8]) {
  require shorter.is_prefix_of(longer), shorter.size < longer.size
  claim not (is_save(shorter) and is_save(longer))
}
