// The floor's tiles, on the GPU. They're sent in batches, so that a frame sends only the newest.
import gpu
import shading { Vec2 }
import ../play/places { step_of }
import ../play/world { World }
import ./ceramic { Ceramic }
import ./glazes { glaze_of }

const batch_size = 512

pub type Batches { pub readonly buffers: List<gpu.Buffer<Ceramic>> = [], tile_count: Int = 0 }

pub fn Batches.new() -> Batches { Batches {} }

pub fn Batches.catch_up(edit self, world: World) {
  count = world.arrivals.size
  if count == @tile_count { return }

  @buffers.truncate(min(count, @tile_count) / batch_size)
  for first in @buffers.size * batch_size..count by batch_size {
    batch = List.filled_by(min(batch_size, count - first), k => ceramic_of(world, first + k))
    @buffers.push(gpu.Buffer.of(batch))
  }

  @tile_count = count
}

fn ceramic_of(world: World, id: Int) -> Ceramic {
  (tile, origin, arrival) = (world.growth.tiles()[id], world.growth.origins[id], world.arrivals[id])

  // A forced tile comes from the open side of its edge, and from farther off on a larger floor.
  distance = 1.5 + F32(id).sqrt() * 0.06
  approach = if origin is :forced(edge) {
    step_of(edge.direction).perpendicular() * distance
  } else {
    Vec2.zero()
  }

  Ceramic(
    tile,
    id,
    glaze_of(tile.shape, origin is not :forced(_), arrival.era),
    arrival.time,
    approach,
  )
}
