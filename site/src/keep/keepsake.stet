// A floor with its hold and glaze, and the code that stands for it in a link or in storage.
//
// A code is these bytes, in URL-safe base64. Links last, so their meaning must never change.
//
//     version, seed, glaze                      1 byte each
//     tiles if held or else 0, choices          2 bytes each
//     for each choice: count                    2 bytes
//                      10 × shape + turn        1 byte
//                      the pole's a, b, c, d    2 bytes each, signed
//     CRC-32 of all that                        4 bytes
import codec
import crc { crc32 }
import ../paint/glazes { Look }
import ../rules/lattice { Point }
import ../rules/recipe { Choice, Recipe }
import ../rules/seeds { Seed }
import ../rules/tile { Shape, Tile }

const version = 1
const header_size = 7
const choice_size = 11
const checksum_size = 4

pub data Keepsake { recipe: Recipe, look: Look }

// Each tile is one step from an earlier one, so the size of the stock keeps every number in range.
pub fn Keepsake.code(self) -> Text {
  var bytes: List<u8> = [version, u8(Int(@recipe.seed)), u8(Int(@look))]
  bytes.put_be16(u16(@recipe.held_at else 0))
  bytes.put_be16(u16(@recipe.choices.size))
  for choice in @recipe.choices {
    (tile, pole) = (choice.tile, choice.tile.corners[0])
    bytes.put_be16(u16(choice.count))
    bytes.push(u8(10 * Int(tile.shape) + tile.turn))
    for steps in [pole.a, pole.b, pole.c, pole.d] { bytes.put_be16(u16.wrap(i16(steps))) }
  }

  bytes.put_be32(crc32(0, bytes))
  codec.base64_url(bytes)
}

// This is none if the code has been cut short or garbled.
pub fn Keepsake.from_code(code: Str) -> Keepsake? {
  bytes = try codec.from_base64_exact(code, codec.base64_url_safe)
  count = Int(try bytes.be16(5))
  end = header_size + count * choice_size
  if bytes.size != end + checksum_size or bytes.be32(end) != crc32(0, bytes[..end]) { return none }
  if bytes[0] != version { return none }

  var choices = List<Choice>()
  for k in 0..count {
    choices.push(try choice_at(bytes, header_size + k * choice_size))
  }

  tiles = Int(try bytes.be16(3))
  held_at = if tiles == 0 { none } else { some(tiles) }
  recipe = try Recipe.checked(try Seed.all.get(bytes[1]), choices, held_at)
  Keepsake { recipe, look: try Look.all.get(bytes[2]) }
}

fn choice_at(bytes: [u8], at: Int) -> Choice? {
  (count, kind) = (try bytes.be16(at), Int(bytes[at + 2]))
  pole = Point {
    a: i16.wrap(try bytes.be16(at + 3)),
    b: i16.wrap(try bytes.be16(at + 5)),
    c: i16.wrap(try bytes.be16(at + 7)),
    d: i16.wrap(try bytes.be16(at + 9)),
  }

  Choice { count, tile: Tile(try Shape.all.get(kind / 10), pole, kind % 10) }
}
