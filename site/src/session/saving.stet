// Keeping the game in the browser's storage.
part of session

pub live is_save_damaged =
  (@saved.is_unreadable or @saved.found is not none) and resumable(@saved.value) is none

// A slot holds a value even if it failed to save it, and doesn't try again by itself.
fn save() {
  if @saved.value != @current or @saved.has_failed { save_journey() }
  record.retry_failed_save()
  planting_switch.retry_failed_save()
}

type Outdated {}

// A tab that was frozen hasn't heard what the others saved, and finds out here.
fn save_journey() {
  (seen, playing) = (@saved.value, @current)
  @saved.change(newest => {
    if newest != seen { fail Outdated {} }
    newest = copy playing
  }) catch _ {
    return follow_other_tab()
  }

  if not @saved.has_failed { @has_shared_city = true }
}

// This saves what the clock does. An order is saved at once, or a tab that's playing would undo it.
task save_often {
  loop {
    await sleep(1s)
    save()
  }
}

task save_on_leaving {
  loop {
    await Window.wait_for(["pagehide"])
    save()
  }
}
