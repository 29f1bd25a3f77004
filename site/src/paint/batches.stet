// The floor's tiles, on the GPU. They're sent in batches, so that a frame sends only the newest.
import gpu
import graphics { RenderPass }
import shading { Vec2 }
import ../play/places { step_of }
import ../play/world { World }
import ./ceramic { Ceramic, flight_seconds }
import ./glazes { Glaze }
import ./stage { Stage }

const batch_size = 512

pub type Batches { glaze: Glaze, buffers: List<gpu.Buffer<Ceramic>> = [], tile_count: Int = 0 }

pub fn Batches.new(glaze: Glaze) -> Batches { Batches { glaze } }

pub fn Batches.draw(self, edit pass: RenderPass, stage: Stage) {
  for buffer in @buffers { ceramic.draw(edit pass, buffer, stage) }
}

// Grows or shrinks to `count` tiles. `id_at` says which of the world's tiles is at each position.
pub fn Batches.catch_up(edit self, world: World, count: Int, id_at: fn(Int) -> Int) {
  if count == @tile_count { return }

  @buffers.truncate(min(count, @tile_count) / batch_size)
  for first in @buffers.size * batch_size..count by batch_size {
    batch = List.filled_by(
      min(batch_size, count - first),
      k => ceramic_of(world, id_at(first + k), @glaze),
    )
    @buffers.push(gpu.Buffer.of(batch))
  }

  @tile_count = count
}

fn ceramic_of(world: World, id: Int, glaze: Glaze) -> Ceramic {
  (tile, origin) = (world.growth.tiles()[id], world.growth.origins[id])
  arrival = world.arrivals[id]
  era_start = if arrival.era == 0 { 0 } else { Int(world.growth.decisions[arrival.era - 1]) }
  colors = if origin is :forced(_) {
    glaze.forced_colors(tile.shape, arrival.era, id - era_start)
  } else {
    glaze.picked_colors(tile.shape)
  }

  match origin {
    :seed => Ceramic(tile, id, colors, arrival.time, Vec2.zero())

    // A chosen tile was under the pointer already, so it has no flight to make.
    :chosen(_) => Ceramic(tile, id, colors, arrival.time.plus(-flight_seconds), Vec2.zero())

    // A forced tile comes from the open side of its edge, and from farther off on a larger floor.
    :forced(edge) => {
      approach = step_of(edge.direction).perpendicular() * (1.5 + F32(id).sqrt() * 0.1)
      Ceramic(tile, id, colors, arrival.time, approach)
    }
  }
}
