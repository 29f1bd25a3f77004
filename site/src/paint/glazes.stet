// The colors of the tiles. Yellow is left out, so that gold stands apart.
import shading { Rgb, cos, sqrt, srgb }
import ../rules/tile { Shape }

pub table Glaze | title: Str {
  by_choice     | "By choice"
  porcelain     | "Porcelain"
  bars          | "Hidden lines"
}

// The color of a tile, and of its two kinds of mark.
pub data TileColors { body: Rgb, single_mark: Rgb, double_mark: Rgb, shows_bars: Bool = false }

data Pair { thick: Rgb, thin: Rgb }

fn pair(thick: u32, thin: u32) -> Pair { Pair { thick: srgb(thick), thin: srgb(thin) } }

fn Pair.of(self, shape: Shape) -> Rgb {
  if shape == :thick { @thick } else { @thin }
}

data Family { bright: Pair, deep: Pair }

// Each choice starts a new family, so the floor is a map of what came after each one.
const families: List<Family> = [
  Family { bright: pair(0x1d4f9e, 0x62b4e0), deep: pair(0x141f66, 0x4468c8) },
  Family { bright: pair(0x0c7570, 0x74cfae), deep: pair(0x074254, 0x2f9aa0) },
  Family { bright: pair(0x5a3ea6, 0xb6a0ee), deep: pair(0x241c62, 0x6660c4) },
  Family { bright: pair(0xb03440, 0xf59680), deep: pair(0x5e1438, 0xc04868) },
  Family { bright: pair(0x127096, 0x6fd6dc), deep: pair(0x0b3462, 0x3584b8) },
  Family { bright: pair(0x8a2a70, 0xe68cb4), deep: pair(0x401556, 0x9448a4) },
  Family { bright: pair(0x2b7446, 0x94d094), deep: pair(0x0e4038, 0x3c9470) },
]

const ivory = srgb(0xf6efe0)
const coral = srgb(0xffb8a0)
const cobalt = srgb(0x1b3f94)
const brick = srgb(0xc8503c)

// For a tile that was laid by hand.
pub fn Glaze.picked_colors(self, shape: Shape) -> TileColors {
  match self {
    :by_choice => TileColors {
      body: pair(0xd9d6cf, 0xf7f4ee).of(shape),
      single_mark: cobalt,
      double_mark: brick,
    }
    :porcelain => TileColors {
      body: pair(0x14806e, 0x58bca0).of(shape),
      single_mark: ivory,
      double_mark: coral,
    }
    :bars => under_bars(pair(0x59627c, 0x6c7692).of(shape))
  }
}

// For a tile that was forced, `rank` tiles after the choice that began its era. A long run of them
// is banded like an agate, which shows where its front has been.
pub fn Glaze.forced_colors(self, shape: Shape, era: Int, rank: Int) -> TileColors {
  match self {
    :by_choice => {
      family = families[era % families.size]
      depth = 0.5 - 0.5 * cos(max(sqrt(F32(rank)) - 17, 0) * 0.19)
      TileColors {
        body: family.bright.of(shape).mix(family.deep.of(shape), depth),
        single_mark: ivory,
        double_mark: coral,
      }
    }
    :porcelain => TileColors {
      body: pair(0xe6edf8, 0x3f6cc4).of(shape),
      single_mark: cobalt,
      double_mark: cobalt,
    }
    :bars => under_bars(pair(0x1a2034, 0x2a3350).of(shape))
  }
}

fn under_bars(body: Rgb) -> TileColors {
  TileColors { body, single_mark: body * 2, double_mark: body * 2, shows_bars: true }
}
