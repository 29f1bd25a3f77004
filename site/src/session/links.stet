// Copying a link, and opening one.
part of session

pub var uncopied_link: Text? = none

pub action copy_link() {
  skip if running

  link = "{window.origin}/#{@keepsake.code()}"
  if await Copier.put(link) is :copied { @notice = :copied } else { @uncopied_link = link }
}

pub fn hide_link() { @uncopied_link = none }

task follow_links {
  restart on router.fragment()

  if router.fragment().is_empty() { return }
  if Keepsake.from_code(router.fragment()) is some(floor) {
    if try_link.running { accept_link() }  // An earlier link is being left for this one.
    try_link(floor)
  } else {
    @notice = :bad_link
    clear_the_address()
  }
}

// Only growing a link's floor tells whether it's a real one, so the tab's own waits here meanwhile.
// Nothing is saved until then, and the link stays in the address for a reload to find.
action try_link(floor: Keepsake) {
  restart if running

  own = swap_for(World.open(floor.recipe), floor.glaze)
  if @notice != some(:unreadable) { @notice = none }

  await until not @world.is_opening()
  if @world.is_refused {
    show(take own.world, own.glaze)
    @notice = :bad_link
  } else {
    accept_link()
  }

  clear_the_address()
}

// A link that's left while it's still opening counts as opened, so that its floor isn't lost.
fn leave_any_link() {
  if not try_link.running { return }
  try_link.stop()
  accept_link()
  clear_the_address()
}

// Nothing is saved while a link is tried, so the floor that was saved last is the tab's own.
fn accept_link() { save_after_leaving(@last_saved) }

fn clear_the_address() { router.replace("/") }
