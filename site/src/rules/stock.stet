// The tiles that are still in their crates.
import ./tile { Shape }

// A Penrose tiling has its two shapes in the golden ratio, so these run out at about the same time.
pub table supply(shape: Shape) -> Size {
  :thick => 17_711
  :thin  => 10_946
}

pub data Stock { thick: Size = supply(:thick), thin: Size = supply(:thin) }

pub fn Stock.left(self, shape: Shape) -> Size {
  if shape == :thick { @thick } else { @thin }
}

pub fn Stock.take_one(edit self, shape: Shape) {
  require @left(shape) > 0

  if shape == :thick { @thick -= 1 } else { @thin -= 1 }
}

pub fn Stock.put_back(edit self, shape: Shape) {
  if shape == :thick { @thick += 1 } else { @thin += 1 }
}

// A tiling needs both shapes, so a floor is finished when either has run out.
pub fn Stock.is_spent(self) -> Bool { @thick == 0 or @thin == 0 }
