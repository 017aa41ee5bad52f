// The orders that never need a yes.
part of session

pub fn set_throttle(throttle: Throttle) {
  @current.set_throttle(throttle)
  save()
}

// A course into the polar ice stops at its edge.
pub fn steer_to(degrees: Int) {
  @current.steer((degrees * 10).clamp(-planet.max_latitude, planet.max_latitude))
  save()
}

pub fn set_following(is_on: Bool) {
  @current.set_following(is_on)
  save()
}

pub fn set_stop(outpost: Outpost, is_stop: Bool) {
  @current.set_stop(outpost, is_stop)
  save()
}

pub fn plant(kind: Kind) {
  // A refusal needs no reply, since the button is already disabled.
  @current.plant(kind) catch _ { return }
  sound.play(:planted)
  save()
}
