import random
import ../play/helpers { offered, opened, played }
import ../play/world { World }
import ../rules/growth { Growth }

fn sun_floor() -> Keepsake {
  Keepsake { recipe: played(:sun, [1, 2, 3]).recipe(), glaze: :porcelain }
}

// A held floor with this many tiles laid at random.
fn laid_by_hand(seed: Seed, luck: u16, count: Int) -> Recipe {
  var world = World(seed), rng = random.new(luck)
  world.toggle_hold()
  for _ in 0..count { world.choose(rng.choice(offered(world)) else break) }
  world.recipe()
}

test "a code reads back as the floor, hold and glaze that it was made from" (
  seed: Seed,
  glaze: Glaze,
  luck: u16,
  is_held: Bool,
) {
  held = laid_by_hand(seed, luck, luck % 6)
  keepsake = Keepsake {
    recipe: if is_held { held } else { Recipe(seed, held.choices, none) },
    glaze,
  }

  expect Keepsake.from_code(keepsake.code()) == keepsake
}

test "links that have been given out keep their meaning" {
  expect sun_floor().code() == "AQIBAAAAAwAKDwAB__8AAP__ADIQAAH__v____0BKgYAAf_6__3_-rw3Sco"
  expect Seed.all.map(seed => seed.name).join(" ").starts_with("flower ribbon sun lone flaw")
  expect Glaze.all.map(glaze => glaze.name).join(" ").starts_with("by_choice porcelain bars")
}

test "a code for 100 choices leaves 500 characters of a link for the page's address" {
  recipe = laid_by_hand(:flower, 1, 100)
  expect recipe.choices.size == 100 and Keepsake { recipe, glaze: :bars }.code().size <= 1500
}

test "a code is refused if it's cut anywhere, added to, or has any one character changed" {
  code = sun_floor().code()
  for at in 0..code.size {
    expect Keepsake.from_code(code[..at]) is none and Keepsake.from_code(code[at + 1..]) is none
    for other in "AQgw9-_ .%é".chars {
      garbled = "{code[..at]}{other}{code[at + 1..]}"
      expect garbled == code or Keepsake.from_code(garbled) is none
    }
  }

  expect Keepsake.from_code("{code}A") is none
}

// Changes some bytes of a code, and mends its checksum.
fn forged(code: Str, edits: [(u8, u8)]) -> Text {
  var bytes = codec.from_base64_exact(code, codec.base64_url_safe) else panic("it isn't a code")
  bytes.truncate(bytes.size - checksum_size)
  for (at, change) in edits {
    edit byte = bytes[Int(at) % bytes.size]
    byte = if change < 128 { byte +% (change % 7) -% 3 } else { change }
  }

  bytes.put_be32(crc32(0, bytes))
  codec.base64_url(bytes)
}

test "a forged code lays only what was in the seed, forced, or glowing" (edits: [(u8, u8); 2]) {
  set_time_limit(2m)
  code = Keepsake { recipe: laid_by_hand(:sun, 3, 3), glaze: :bars }.code()
  keepsake = Keepsake.from_code(forged(code, edits[..each(1, 2)])) else return
  world = opened(keepsake.recipe)
  var growth = Growth(keepsake.recipe.seed.tiles())
  for id in growth.tiles().size..world.arrivals.size {
    tile = world.growth.tiles()[id]
    if world.growth.origins[id] is :forced(edge) {
      expect growth.floor.patch.is_open(edge) and growth.floor.fits_on(edge) == [tile]
    }

    expect growth.choices().has(tile) and growth.choose(tile)
  }

  expect growth.tiles() == world.growth.tiles()
  expect world.is_refused or world.recipe() == keepsake.recipe
}

test "any text can be given as a code" (text: Text) { expect Keepsake.from_code(text) is none }

// Holding such a floor as it opened gave it a count that no code could hold.
test "a code is refused if it has a choice beyond the end of the stock" {
  choice = Choice { ..sun_floor().recipe.choices[0], count: each(28_657, 65_535) }
  expect Keepsake.from_code(Keepsake { recipe: Recipe(:sun, [choice], none), glaze: :bars }.code())
    is none
}
