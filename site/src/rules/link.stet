// A whole picture as the text that goes in a link. Links outlive the page that wrote them, so a new
// layout needs a new version, and a new kind of piece or color goes at the end of its table.
//
// The text is hex, which no mail program takes for punctuation. Its bytes are the version, the
// counts of pieces and of cups, each piece's kind, each one's place, each one's flags, each cup's
// color and the title, and then a checksum of all that.
import codec
import crc
import ./design { Design }
import ./mix { Hue }
import ./pieces { Kind, Piece, notch }
import ./titles { Title }

const version: u8 = 1
const header_size = 3
const checksum_size = 4

// A place is counted in notches, and this one is the middle of the table.
const middle = 128

pub data Titled { title: Title, design: Design }

pub fn write(titled: Titled) -> Text { sealed(to_bytes(titled)) }

// Gives none if the text is damaged. What it does give has yet to be checked.
pub fn read(code: Str) -> Titled? { from_bytes(try unsealed(code)) }

// A link gives exactly the picture that it was written from.
pub proof fn reads_back(titled: Titled) {
  require titled.design.is_buildable()

  claim if write(titled) returns code { read(code) == titled } by {
    prove every piece in titled.design.solution { not piece.kind.is_fixture() }
    bytes_read_back(titled)
  }
}

proof fn bytes_read_back(titled: Titled) {
  require every piece in titled.design.solution { piece.x % notch == 0 and piece.hung_at == 0 }

  claim if to_bytes(titled) returns bytes { from_bytes(bytes) == titled }
}

fn sealed(bytes: [u8]) -> Text { codec.hex(bytes + checksum(bytes)) }

fn unsealed(code: Str) -> List<u8>? {
  whole = try codec.from_hex(code)
  if whole.size < checksum_size { return none }
  bytes = whole[..whole.size - checksum_size]
  if whole[bytes.size..] == checksum(bytes) { bytes } else { none }
}

fn checksum(bytes: [u8]) -> List<u8> {
  var sum = List<u8>()
  sum.put_be32(crc.crc32(0, bytes))
  sum
}

fn to_bytes(titled: Titled) -> List<u8> {
  (pieces, hues) = (titled.design.solution, titled.design.hues)
  var bytes: List<u8> = [version, u8(pieces.size), u8(hues.size)]
  bytes.extend(pieces.map(piece => u8(Int(piece.kind))))
  bytes.extend(pieces.map(piece => u8(piece.x / notch + middle)))
  bytes.extend(pieces.map(flags))
  bytes.extend(hues.map(hue => u8(Int(hue))))
  bytes.extend(titled.title)
  bytes
}

fn flags(piece: Piece) -> u8 {
  (if piece.is_turned { 1 } else { 0 }) + (if piece.has_soda { 2 } else { 0 })
}

fn from_bytes(bytes: [u8]) -> Titled? {
  if bytes.size < header_size or bytes[0] != version { return none }
  (count, cups, rest) = (Int(bytes[1]), Int(bytes[2]), bytes[header_size..])
  if rest.size < 3 * count + cups { return none }
  (kinds, places, all_flags) = (rest[..count], rest[count..2 * count], rest[2 * count..3 * count])
  hues = rest[3 * count..3 * count + cups]
  if kinds.any(kind => kind >= Kind.all.size) or hues.any(hue => hue >= Hue.all.size) {
    return none
  }

  if all_flags.any(byte => byte > 3) { return none }
  solution = List.filled_by(count, i => Piece {
    kind: Kind.all[kinds[i]],
    x: (Int(places[i]) - middle) * notch,
    is_turned: all_flags[i] % 2 == 1,
    has_soda: all_flags[i] >= 2,
  })

  title = try Title.of(try rest[3 * count + cups..].utf8())
  Titled { title, design: Design { solution, hues: hues.map(hue => Hue.all[hue]) } }
}
