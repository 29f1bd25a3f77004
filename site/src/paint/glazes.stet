// The colors of the tiles. Yellow is left out, so that gold always means a hole.
import shading { Rgb, srgb }
import ../rules/tile { Shape }

// The color of a tile, and of its two kinds of mark.
pub data Glaze { body: Rgb, single_mark: Rgb, double_mark: Rgb }

data Family { thick: Rgb, thin: Rgb }

// Each choice starts a new family, so the floor is a map of what each one forced.
const families: List<Family> = [
  Family { thick: srgb(0x1d4f9e), thin: srgb(0x62b4e0) },
  Family { thick: srgb(0x0c7570), thin: srgb(0x74cfae) },
  Family { thick: srgb(0xa32d48), thin: srgb(0xf08f84) },
  Family { thick: srgb(0x4b3a9c), thin: srgb(0xa79ae8) },
  Family { thick: srgb(0x2b6e3f), thin: srgb(0x94c884) },
  Family { thick: srgb(0x7e2a78), thin: srgb(0xdf8cc0) },
  Family { thick: srgb(0x126587), thin: srgb(0x6fd0d8) },
]

const seed_family = Family { thick: srgb(0xd9d6cf), thin: srgb(0xf7f4ee) }
const ivory = srgb(0xf6efe0)
const coral = srgb(0xffb8a0)
const cobalt = srgb(0x1b3f94)
const brick = srgb(0xc8503c)

pub fn glaze_of(shape: Shape, is_picked: Bool, era: Int) -> Glaze {
  if is_picked {
    return Glaze { body: seed_family.of(shape), single_mark: cobalt, double_mark: brick }
  }

  Glaze { body: families[era % families.size].of(shape), single_mark: ivory, double_mark: coral }
}

fn Family.of(self, shape: Shape) -> Rgb {
  if shape == :thick { @thick } else { @thin }
}
