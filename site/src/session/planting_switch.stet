// Whether the clock plants on deposits for the player. The setting outlasts the city.
import storage

live saved = storage.slot("plants-on-deposits", false)
pub live is_on = @saved.value

pub fn set(is_on: Bool) { @saved.set(is_on) }

pub fn retry_failed_save() {
  if @saved.has_failed { @saved.set(@is_on) }
}
