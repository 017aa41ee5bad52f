// The orders that set the course, the throttle and the stops.
part of game

// Steering by hand takes the helm back from the pilot.
pub fn Game.steer(edit self, course: Latitude) {
  claim identical(self, Game {
    ..old self,
    helm: Helm { ..old @helm, course },
    is_following: false,
  })

  @is_following = false
  @helm.course = course
}

pub fn Game.set_following(edit self, is_on: Bool) {
  claim identical(self, Game { ..old self, helm: @helm, is_following: is_on })
  claim has_chosen(old self, self)

  @is_following = is_on
  pilot.choose_course(edit @helm, @trail, @deck.top_speed(), @is_following)
}

pub fn Game.set_throttle(edit self, throttle: Throttle) {
  claim identical(self, Game { ..old self, helm: @helm })
  claim @helm.throttle == throttle and has_chosen(old self, self)

  @helm.throttle = throttle
  pilot.choose_course(edit @helm, @trail, @deck.top_speed(), @is_following)
}

pub fn Game.set_stop(edit self, outpost: Outpost, is_stop: Bool) {
  claim outposts.has_marked(old @trail.standing, @trail.standing, outpost, is_stop)
  claim has_chosen(old self, self) and @town == old @town

  @trail.set_stop(outpost, is_stop)
  pilot.choose_course(edit @helm, @trail, @deck.top_speed(), @is_following)
}

// The course is the pilot's choice for the city as it now is, or if he isn't steering, as it was.
spec fn has_chosen(before: Game, after: Game) -> Bool {
  if after.is_following {
    after.helm.course == pilot.course(after.helm, after.deck.top_speed(), after.trail.standing)
  } else {
    after.helm.course == before.helm.course
  }
}
