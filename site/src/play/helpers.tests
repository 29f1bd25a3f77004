import ../rules/seeds { Seed }
import ../rules/tile { Tile }
import ./world { World }

pub fn run_for(edit world: World, seconds: Int) {
  for _ in 0..seconds * 20 { world.step(0.05) }
}

// A world that has had time to reach its first pause.
pub fn settled(seed: Seed) -> World {
  var world = World(seed)
  run_for(edit world, 15)
  world
}

pub fn offered(world: World) -> List<Tile> { world.offer?.tiles else [] }
