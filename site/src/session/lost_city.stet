// The welcome's message that the saved city couldn't be resumed.
import ../session

pub var is_message_shown = session.is_save_damaged

// It stays until the new city sets out or the player founds another, in any tab.
task withdraw_message {
  await until not session.is_paused or session.current.helm.tick > 0 or session.has_founded_another
  @is_message_shown = false
}
