// A floor with its hold and glaze, and the code that stands for it in a link or in storage.
//
// A code is these bytes, in URL-safe base64. Links last, so their meaning must never change.
//
//     version, seed, glaze                      1 byte each
//     tiles if held or else 0, choices          2 bytes each
//     for each choice: count                    2 bytes
//                      10 × shape + turn        1 byte
//                      the pole's a, b, c, d    2 bytes each, signed
//     CRC-32 of all that                        4 bytes
import codec
import crc { crc32 }
import ../paint/glazes { Glaze }
import ../rules/lattice { Point }
import ../rules/recipe { Choice, Recipe }
import ../rules/seeds { Seed }
import ../rules/stock { supply }
import ../rules/tile { Shape, Tile }

const version = 1
const header_size = 7
const choice_size = 11
const checksum_size = 4

pub data Keepsake { recipe: Recipe, glaze: Glaze }

// Any floor has a tile, and makes its choices before the stock runs out.
fn is_in_range(recipe: Recipe) -> Bool {
  recipe.held_at != 0
    and recipe.choices.all(choice => choice.count < supply(:thick) + supply(:thin))
}

// All but the checksum.
spec fn spells(bytes: [u8], keepsake: Keepsake) -> Bool {
  recipe = keepsake.recipe
  bytes.size == header_size + recipe.choices.size * choice_size
    and begins_to_spell(bytes, keepsake)
    and every k, choice in recipe.choices {
      choice_at(bytes, header_size + k * choice_size) == choice
    }
}

spec fn begins_to_spell(bytes: [u8], keepsake: Keepsake) -> Bool {
  recipe = keepsake.recipe
  bytes.size >= header_size
    and bytes[0] == version
    and bytes[1] == Int(recipe.seed)
    and bytes[2] == Int(keepsake.glaze)
    and 256 * bytes[3] + bytes[4] == (recipe.held_at else 0)
    and 256 * bytes[5] + bytes[6] == recipe.choices.size
}

pub fn Keepsake.code(self) -> Text {
  claim result.size <= 15 + 15 * @recipe.choices.size
  claim if is_in_range(@recipe) { Keepsake.from_code(result) == self }

  var bytes = @bytes()
  bytes.put_be32(crc32(0, bytes))
  codec.base64_url(bytes)
}

// This is none if the code has been cut short or garbled.
pub fn Keepsake.from_code(code: Str) -> Keepsake? {
  bytes = try codec.from_base64_exact(code, codec.base64_url_safe)
  end = bytes.size - checksum_size
  if end < header_size or bytes.be32(end) != crc32(0, bytes[..end]) { return none }
  Keepsake.from_bytes(bytes[..end])
}

// Each tile is one step from an earlier one, so the size of the stock keeps every number in range.
fn Keepsake.bytes(self) -> List<u8> {
  claim spells(result, self)

  var bytes: List<u8> = [version, u8(Int(@recipe.seed)), u8(Int(@glaze))]
  bytes.put_be16(u16(@recipe.held_at else 0))
  bytes.put_be16(u16(@recipe.choices.size))
  for done, choice in @recipe.choices {
    invariant bytes.size == header_size + done * choice_size and begins_to_spell(bytes, self)

    bytes.extend(bytes_of(choice))
  }

  bytes
}

fn Keepsake.from_bytes(bytes: [u8]) -> Keepsake? {
  claim every keepsake: Keepsake {
    if spells(bytes, keepsake) and is_in_range(keepsake.recipe) { result == keepsake }
  }

  (tiles, count) = (Int(try bytes.be16(3)), Int(try bytes.be16(5)))
  if bytes[0] != version or bytes.size != header_size + count * choice_size { return none }
  var choices = List<Choice>()
  for k in 0..count {
    invariant choices.size == k
    invariant every done, choice in choices {
      choice_at(bytes, header_size + done * choice_size) == choice
    }

    choices.push(try choice_at(bytes, header_size + k * choice_size))
  }

  held_at = if tiles == 0 { none } else { some(tiles) }
  recipe = try Recipe.checked(try Seed.all.get(bytes[1]), choices, held_at)
  if not is_in_range(recipe) { return none }
  Keepsake { recipe, glaze: try Glaze.all.get(bytes[2]) }
}

fn bytes_of(choice: Choice) -> List<u8> {
  claim result.size == choice_size and choice_from(result) == choice

  (tile, pole) = (choice.tile, choice.tile.corners[0])
  var bytes = List<u8>()
  bytes.put_be16(u16(choice.count))
  bytes.push(u8(10 * Int(tile.shape) + tile.turn))
  bytes.put_be16(u16.wrap(i16(pole.a)))
  bytes.put_be16(u16.wrap(i16(pole.b)))
  bytes.put_be16(u16.wrap(i16(pole.c)))
  bytes.put_be16(u16.wrap(i16(pole.d)))
  prove Tile(tile.shape, pole, tile.turn) == tile
  bytes
}

fn choice_at(bytes: [u8], at: Int) -> Choice? { choice_from(bytes[at..at + choice_size]) }

fn choice_from(bytes: [u8]) -> Choice? {
  (count, kind) = (try bytes.be16(0), Int(try bytes.get(2)))
  pole = Point {
    a: i16.wrap(try bytes.be16(3)),
    b: i16.wrap(try bytes.be16(5)),
    c: i16.wrap(try bytes.be16(7)),
    d: i16.wrap(try bytes.be16(9)),
  }

  Choice { count, tile: Tile(try Shape.all.get(kind / 10), pole, kind % 10) }
}
