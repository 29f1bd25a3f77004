// The painter sends tiles to the GPU only when their number changes. In each of these tests, the
// tiles change and their number ends up the same.
import test_tabs { BrowserTab, css, wait }
import ./looking { brightness, click_at, color_at, draw, is_white, plain_spot_of, twin_of }
import ./play/covering { covers }
import ./play/helpers { offered, run_for, tap_on }
import ./play/places { center_of }
import ./play/world { World }
import ./playing { open_page }
import ./reading { counts }
import ./rules/tile { Tile }

with test_tabs

// The twin's tiles were all laid by hand, so they're white.
fn expect_drawn_afresh(tab: BrowserTab, twin: World, before: [Tile]) {
  tiles = twin.growth.tiles()
  expect tiles.size == before.size and counts(tab).laid == before.size
  draw(tab)
  for tile in tiles {
    expect is_white(color_at(tab, twin.camera, plain_spot_of(tile)))
  }

  bared = before.map(plain_spot_of).filter(spot => not tiles.any(tile => covers(tile, spot)))
  expect not bared.is_empty()
  for spot in bared { expect brightness(color_at(tab, twin.camera, spot)) < 130 }
}

test "a new seed is drawn, though it has as many tiles as the floor that it replaces" {
  set_time_limit(5m)
  tab = open_page()
  tab.type("Seed", "Sun")
  wait(5s)
  draw(tab)
  expect counts(tab).laid == 10

  var twin = World(:ribbon)
  twin.camera.window = twin_of(:sun).camera.window
  twin.toggle_hold()
  run_for(edit twin, 4)
  tab.type("Seed", "Ribbon")
  tab.click("Hold growth")
  wait(4s)
  expect_drawn_afresh(tab, twin, twin_of(:sun).growth.tiles())
}

test "a choice is drawn in place of one that was taken back" {
  set_time_limit(5m)
  tab = open_page()
  var twin = twin_of(:lone)
  (first, second) = (offered(twin)[0], offered(twin)[4])
  tab.type("Seed", "One tile")
  tab.click("Hold growth")
  wait(3s)
  click_at(tab, twin.camera, center_of(first))
  draw(tab)
  tab.click("Take back")
  wait(3s)
  click_at(tab, twin.camera, center_of(second))
  wait(3s)

  twin.toggle_hold()
  tap_on(edit twin, second)
  run_for(edit twin, 3)
  expect_drawn_afresh(tab, twin, [twin.growth.tiles()[0], first])
}

test "a second trace lights its own tile, though the first lit as many" {
  set_time_limit(5m)
  (tab, twin) = (open_page(), twin_of(:flower))

  // The veil is clear around what's traced, so these two of the seed's tiles are far apart.
  (first, second) = (plain_spot_of(twin.growth.tiles()[3]), plain_spot_of(twin.growth.tiles()[16]))
  wait(11s)
  for (lit, dimmed) in [(first, second), (second, first)] {
    click_at(tab, twin.camera, lit)
    wait(2s)
    draw(tab)
    expect is_white(color_at(tab, twin.camera, lit))
    expect brightness(color_at(tab, twin.camera, dimmed)) < 130
  }
}
