// What's left behind on the ground, and the only way in which its goods come back to the city.
import json { Json }
import ./planet { Latitude, circuit }

// The city collects from this far to the north and south of its track.
pub const reach = 50

// This is less than a circuit takes, so that a city that gains on dusk still finds a full store.
pub const ticks_to_ripen = 1500

// A seed bed stores food, and the others ore. Wrecks are there from the start, and are already
// full.
pub type Kind = seed_bed | mine | wreck

// `crop` is what the outpost holds once it's ripe. `due` is the distance that the city will have
// covered when it next draws level, so it gives the longitude too. `stop_choice` is none until the
// player has said whether to stop there.
pub data Outpost is Json {
  kind: Kind,
  latitude: Latitude,
  due: Int,
  planted_at: Int,
  crop: Int,
  stop_choice: Bool? = none,
} where 0 <= crop <= 1000 and planted_at >= 0

// Every mine and seed bed starts as a stop, and no wreck does.
pub fn Outpost.is_stop(self) -> Bool { @stop_choice else (@kind != :wreck) }

pub fn Outpost.stored(self, tick: Int) -> Int {
  claim result == goods_in(self, tick)
  claim 0 <= result <= @crop

  if @kind == :wreck { return @crop }
  if tick <= @planted_at { return 0 }
  @crop * min(tick - @planted_at, ticks_to_ripen) / ticks_to_ripen
}

// A wreck is always full. Any other store fills evenly over its first 60 seconds, and stays full.
pub spec fn goods_in(outpost: Outpost, tick: Int) -> Int {
  age = max(0, tick - outpost.planted_at)
  if outpost.kind == :wreck or age >= 1500 { outpost.crop } else { outpost.crop * age / 1500 }
}

pub fn Outpost.is_reached(self, distance: Int, latitude: Latitude) -> Bool {
  claim result == is_within_reach(self, distance, latitude)

  @due <= distance and (@latitude - latitude).abs() <= reach
}

// The city has drawn level with it, and is no more than five degrees to its north or south.
pub spec fn is_within_reach(outpost: Outpost, distance: Int, latitude: Latitude) -> Bool {
  outpost.due <= distance and latitude - 50 <= outpost.latitude <= latitude + 50
}

// `sown` adds up the crop of every outpost that there has been, and `spent` of those collected.
pub type Trail { pub readonly standing: List<Outpost>, pub readonly sown: Int, spent: Int }
  // Each crop is either still out there or has been collected, and none is counted twice.
  claim @spent + @standing.sum(outpost => outpost.crop) == @sown

pub Trail is Json

pub fn Trail.new() -> Trail { Trail { standing: [], sown: 0, spent: 0 } }

pub fn Trail.add(edit self, outpost: Outpost) {
  claim @standing == old @standing + [outpost]

  @standing.push(outpost)
  @sown += outpost.crop
}

pub fn Trail.set_stop(edit self, outpost: Outpost, is_stop: Bool) {
  claim has_marked(old @standing, @standing, outpost, is_stop)

  at = @standing.find(outpost) else return
  @standing[at].stop_choice = is_stop
}

// Only that outpost has changed, and only in whether it's a stop.
pub spec fn has_marked(
  before: [Outpost],
  after: [Outpost],
  outpost: Outpost,
  is_stop: Bool,
) -> Bool {
  after.size == before.size and every index in 0..before.size {
    marked = Outpost { ..before[index], stop_choice: is_stop }
    after[index] == (if before.find(outpost) == index { marked } else { before[index] })
  }
}

// Takes up and returns the outposts that a city at this place has reached. Any that it has drawn
// level with, but missed, have to wait for another circuit.
pub fn Trail.collect(edit self, distance: Int, latitude: Latitude) -> List<Outpost> {
  claim result == (old @standing).filter(it => is_within_reach(it, distance, latitude))
  claim are_left_behind(@standing, old @standing, distance, latitude)

  // Nothing is collected from ahead of the city, or from more than five degrees to its side.
  claim every outpost in result {
    outpost.due <= distance and latitude - 50 <= outpost.latitude <= latitude + 50
  }

  // What has been missed is a whole circuit from where it was, and the rest are still to come.
  claim every outpost in @standing {
    any earlier in old @standing {
      outpost.due == (if earlier.due <= distance { earlier.due + circuit } else { earlier.due })
    }
  }

  var reached = List<Outpost>(), left = List<Outpost>()
  for index, outpost in @standing {
    invariant reached.sum(it => it.crop) + left.sum(it => it.crop)
      == @standing[..index].sum(it => it.crop)

    // The prover can do without this, but it says what `left` is.
    invariant are_left_behind(left, @standing[..index], distance, latitude)

    if outpost.is_reached(distance, latitude) {
      reached.push(outpost)
    } else {
      left.push(outpost.after_passing(distance))
    }
  }

  @standing = left
  @spent += reached.sum(outpost => outpost.crop)
  reached
}

// `left` is just the outposts that were out of reach, in their old order.
pub spec fn are_left_behind(
  left: [Outpost],
  earlier: [Outpost],
  distance: Int,
  latitude: Latitude,
) -> Bool {
  unreached = earlier.filter(it => not is_within_reach(it, distance, latitude))
  left.size == unreached.size
    and every index in 0..left.size { has_waited(unreached[index], left[index], distance) }
}

// An outpost keeps its place and its goods. If the city has passed it, it's due a circuit later.
spec fn has_waited(before: Outpost, after: Outpost, distance: Int) -> Bool {
  delay = if before.due <= distance { 360_000 } else { 0 }
  after.due == before.due + delay and after == Outpost { ..before, due: after.due }
}

fn Outpost.after_passing(self, distance: Int) -> Outpost {
  if @due <= distance { Outpost { ..self, due: @due + circuit } } else { self }
}
