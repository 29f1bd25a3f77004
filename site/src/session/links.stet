// Copying a link, and opening one.
part of session

// Only growing a link's floor tells whether it's a real one, so the tab's own waits here meanwhile.
// Nothing is saved until then, and the link stays in the address for a reload to find.
var own: (World, Glaze)? = none

pub var uncopied_link: Text? = none

pub action copy_link() {
  skip if running

  link = "{window.origin}/#{@keepsake.code()}"
  if await Copier.put(link) is :copied { @notice = :copied } else { @uncopied_link = link }
}

pub fn hide_link() { @uncopied_link = none }

task follow_links {
  restart on router.fragment()

  if router.fragment().is_empty() { return }
  floor = Keepsake.from_code(router.fragment()) else {
    refuse_link()
    return
  }

  set_own_floor_aside()
  @own = show(World.open(floor.recipe), floor.glaze)
  if @notice != some(:unreadable) { @notice = none }
}

task accept_a_link_that_has_opened {
  run while @own is not none and not @world.is_opening() and not @world.is_refused

  accept_any_link()
}

task drop_a_refused_floor {
  run while @world.is_refused

  if @own.take() is some((former, former_glaze)) {
    _ = show(former, former_glaze)
    refuse_link()
  } else {
    _ = show(World(:flower), @glaze)
    keeping.keep(@keepsake)
    @notice = :unreadable
  }
}

// A link that's left while it's still opening counts as opened, so that its floor isn't lost.
fn accept_any_link() {
  if @own is none { return }
  set_own_floor_aside()
  router.replace("/")
}

fn set_own_floor_aside() {
  (former, former_glaze) = @own.take() else return
  keeping.move_on(Keepsake { recipe: former.recipe(), glaze: former_glaze }, @keepsake)
  @saved = @keepsake
}

fn refuse_link() {
  @notice = :bad_link
  router.replace("/")
}
