// Saves each change to the floor as it's made.
part of session

// This tab's floor as it was last saved. Another tab may have saved its own since.
var saved = @keepsake

task save_each_change {
  restart on @keepsake

  if @keepsake == @saved or @world.is_refused or @own is not none { return }
  keeping.keep(@keepsake)
  (@saved, @notice) = (@keepsake, none)
}

task save_the_past {
  run while @own is none
  restart on @saved, @world.past_for_a_reload(), @worlds_sown

  keeping.set_past(@saved, @world.past_for_a_reload())
}
