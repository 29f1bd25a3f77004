// Saves each change to the floor as it's made, except while a link is being tried.
part of session

// This tab's floor as it was last saved. Another tab may have saved its own since.
var last_saved = @keepsake

task save_each_change {
  run while not try_link.running and not @world.is_refused
  restart on @keepsake

  if @keepsake == @last_saved { return }
  keeping.keep(@keepsake)
  (@last_saved, @notice) = (@keepsake, none)
}

task save_the_past {
  run while not try_link.running
  restart on @last_saved, @world.past_for_a_reload()

  keeping.set_past(@last_saved, @world.past_for_a_reload())
}

// Only growing a saved floor shows that it's damaged. It then gives way to a new Flower.
task replace_a_refused_floor {
  run while not try_link.running and @world.is_refused

  show(World(:flower), @glaze)
  keeping.keep(@keepsake)
  mark_a_new_floor_as_saved()
  @notice = :unreadable
}

// Saves the floor that's showing, and sets aside the one that was left for it.
fn save_after_leaving(left: Keepsake) {
  keeping.move_on(left, @keepsake)
  mark_a_new_floor_as_saved()
}

// This also takes the floor that's showing off the list of earlier floors.
fn save_after_going_back(left: Keepsake) {
  keeping.go_back(left, @keepsake)
  mark_a_new_floor_as_saved()
}

// Its past is saved even if it equals the old floor's, since another tab may have saved a later
// one.
fn mark_a_new_floor_as_saved() {
  @last_saved = @keepsake
  save_the_past.restart()
}
