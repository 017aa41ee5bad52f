// The keyboard's shortcuts.
import widgets/shortcuts { Command }
import ./session
import ./words

pub type Order =
  | north
  | south
  | follow
  | full_ahead
  | keep_pace
  | halt
  | engine
  | home
  | workshop
  | beacon
  | mine
  | seed_bed
  | pause
  | hurry

pub live all = [
  Command { id: Order.north, label: "Steer north", keys: "up" },
  Command { id: Order.south, label: "Steer south", keys: "down" },
  Command { id: Order.follow, label: "Follow the trail", keys: "t" },
  Command { id: Order.mine, label: "Plant a mine", keys: "m" },
  Command { id: Order.seed_bed, label: "Plant a seed bed", keys: "s" },
  Command { id: Order.pause, label: "Play or pause", keys: "p" },
  Command { id: Order.hurry, label: "Hurry the clock", keys: "f" },
  Command { id: Order.full_ahead, label: "Full ahead", keys: "1" },
  Command { id: Order.keep_pace, label: "Keep pace", keys: "2" },
  Command { id: Order.halt, label: "Halt and dig", keys: "3" },
  Command { id: Order.engine, label: "Build an engine", keys: "e" },
  Command { id: Order.home, label: "Build a home", keys: "h" },
  Command { id: Order.workshop, label: "Build a workshop", keys: "w" },
  Command { id: Order.beacon, label: "Build the beacon", keys: "b" },
]

var listener = shortcuts.Listener()

pub fn press(event: KeyEvent) {
  order = @listener.press(event, @all) else return

  // A key that's held down goes on steering, but doesn't go on spending, or cancel what it queued.
  if not event.repeat or order is :north | :south { obey(order) }
}

fn obey(order: Order) {
  course = words.whole_degrees(session.current.helm.course)
  match order {
    :north => session.steer_to(course + 2)
    :south => session.steer_to(course - 2)
    :follow => session.set_following(not session.current.is_following)
    :full_ahead => session.set_throttle(:full_ahead)
    :keep_pace => session.set_throttle(:keep_pace)
    :halt => session.set_throttle(:halt)
    :engine => session.build_or_change_queue(:engine)
    :home => session.build_or_change_queue(:home)
    :workshop => session.build_or_change_queue(:workshop)
    :beacon => session.build_or_change_queue(:beacon)
    :mine => session.plant(:mine)
    :seed_bed => session.plant(:seed_bed)
    :pause => session.toggle_pause()
    :hurry => session.toggle_hurry()
  }
}
