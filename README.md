# The City Follows Dusk

This is a game for one player, in a web page. On its planet the day burns and the night freezes, so
your city has to keep rolling in the twilight between them. The ground is richest at the equator, but
dusk is fastest there, and every building weighs you down. What you plant along the way is yours when
you come round again.

You win by growing to 80 people, raising a 400-tonne beacon, and carrying it through the tropics until
it lights. You lose if everyone dies. A circuit of the planet takes 72 seconds, and a game takes about
ten circuits.

## Start the game

You need Stet, and Node 22.15 or later. Run this in the project's folder, and open the address that it
prints.

    stet run --watch

Stet's pages are experimental, and the game has been tried only in Chromium.

## Play a first circuit

Every planet is different, but these steps give the same figures on all of them. A new city starts
paused at 60°N, with 20 people, 120 ore and 90 food. If the page shows an older city, press "New city"
and then "Abandon it". Leave the page's two switches off.

1. Press M to plant a mine. That leaves 114 ore.
2. Press E to build an engine, and then H to build a home. That leaves 44 ore. Your top speed is now
   27.0 km/h, and dusk makes only 20.0 km/h here.
3. Press ↓ twice, to set a course for 56°N. "The circuit ahead" lists a wreck there, and marks both it
   and your mine "✓ on course".
4. Press "Set out". After 12 seconds the city reaches the wreck and collects 41 ore, which makes 91.
5. Press S to plant a seed bed, for 8 ore. Its food will be waiting here in the next circuit.
6. Let the city roll. At 72 seconds the page says "Circuit 2", and you collect 12 ore from your mine.
   At that moment you have 30 people, 139 ore and 35 food.

Press P to pause and think. One seed bed won't feed 30 people, so plant more now, on blue springs if
you can. The pilot's panel suggests what to do next, and "How to play" lists all the keys.

## What is proved, and what is only tested

A proof covers every possible game, and a test covers only the cases that it tries.

**What each order and each tick does to the city is proved.** A tick is a 25th of a second of play. The
proofs cover speed, life and death, harvests, planting, building, the queue, and the pilot's steering
and warnings. It's also proved that the page asks before it lets you overrule him.

**What you see and press is only tested.** That includes the controls, the clock, the pictures, the
pilot's advice and the forecasts. Saving is only tested too, and so is how well the game's measures fit
a real sphere. No test listens to the sound.

Each rule below says which kind it is, and "Where the proofs stop" gives the gaps. These commands check
the proofs and run the tests, which need Chromium.

    stet prove
    stet test

## The rules

A rule under "Not proved" is at most tested.

### Speed

Proved:

- Nearer the equator, dusk is never slower and the ground is never poorer.
- Top speed is the engines' thrust over the total weight, and every building adds weight. Stores and
  outposts weigh nothing, so a harvest can't slow the city.
- Full ahead gives top speed, rounded down, and no throttle gives more. Steering north or south costs
  no speed, and the city never turns back.
- A city that's slower than dusk loses ground in every tick. One that's in twilight, fast enough and
  told to keep pace stays in twilight.

Not proved:

- Between the dashed red lines, dusk is faster than the city. You can gain a lead at full ahead, and
  spend it on a dive to that richer ground, or on a halt to dig.

### People and the beacon

Proved:

- Each second outside twilight costs a life. On top of that, it costs at most one person in 200 for
  each degree outside.
- In twilight, people come and go one at a time, every three seconds. One starves if there's no food,
  and one is born if there's a spare bed and food for all.
- Everyone has a bed.
- The beacon charges just while living people carry it through the twilight of the tropics.

### Outposts

An outpost is a mine (M), a seed bed (S) or a wreck.

Proved:

- Planting leaves one empty outpost where the city is, of the kind that was asked for, with that
  ground's crop. A mine's crop is triple on a gold lode, and a seed bed's on a blue spring.
- Planting takes the price, and changes nothing else but the pilot's choice of course. It's refused
  just when the game is over, ore is short, or another mine or seed bed is within 12°. So by hand, you
  can plant a mine that doesn't pay.
- A store fills evenly in 60 seconds, and then stays full. A wreck is full from the start.
- The city collects each outpost that it draws level with, if it's within 5° of latitude, whether or
  not it's a stop, and no others. It gains exactly what was stored, and the outpost is gone. No order
  collects anything.
- A new outpost is a whole circuit away. One that's missed waits another circuit, and keeps its place
  and its goods.
- The planting switch plants every seed bed that it may on a spring, and every mine that it may on a
  lode, but only if the mine's ripe yield is more than its price. Nothing else plants but the Plant
  order.

Not proved:

- The switch acts in every tick while it's on, and never while it's off. The pilot points out the same
  deposits as it would plant on.
- The spacing between outposts is the only limit on a deposit, so two may stand on its opposite edges,
  and the switch may buy both.

### Building, and the pilot's warning

You can build engines (E), homes (H), workshops (W) and the beacon (B), and scrap them again.

Proved:

- The city always has an engine, and at most 24 buildings.
- A purchase adds one building at its full price. Scrapping one gives half of its price back.
- The pilot warns before a purchase, or before an engine is scrapped, for just two reasons. One is
  that dusk would then be faster than the city, where it is or anywhere on the course that's set, even
  if he'd choose another course afterward. The other is that he's following the trail, and a stop
  would newly be "too slow there". He gives each reason that applies, with the true speed.
- He never warns against buying an engine, even if the city would still be too slow.
- You may overrule him. The page builds against his warning only after a yes to that warning, and that
  gets round nothing else, so a building needs the same ore, plot and crew.
- It needs a yes to scrap an engine that he says is needed, or to scrap the beacon.

Not proved:

- Either warning turns a building's new speed red. For a home, it also has the pilot say "No speed to
  spare".

### The queue

Proved:

- A building can be queued just when ore is all that it lacks. One is queued at a time, so queuing
  another replaces it, while buying another keeps it.
- It can always be cancelled, even if there's ore enough by then, or the game is over. It stays queued
  until it's bought, cancelled or replaced.
- Queuing and cancelling change only the queue. Nothing is paid or set aside, so planting and other
  purchases may still spend the ore.
- The queue buys the building once, in the first tick in which an ordinary purchase would go through.
  So it never buys against the pilot's warning, or once the game is over.
- The one exception is the night, where the city needs all its speed to get out. There the queue buys
  only an engine, though buying by hand doesn't wait.
- In each tick, the city moves first, the queue buys next, and the planting switch comes last. Nothing
  else buys from the queue.

Not proved:

- A building that you can't afford yet is drawn hollow. Its button or its key queues it, and a second
  press cancels it.
- While it waits, its button says why, and no question interrupts the game. Once there's ore enough,
  the pilot's warning shows as "Queued · Too heavy" or "Queued · Would cost a stop". To overrule him,
  cancel it and press it again. It says "Queued · Waits for twilight" if only the night holds it up.

### Following the trail

With "Follow the trail" (T) on, the pilot steers from stop to stop. Every other rule holds whether it's
on or off.

Proved:

- The pilot keeps to the allowed latitudes. They run from 80° to the red line on the city's side of
  the equator, or all the way if there are no red lines. So he never steers onto ground where the city
  is slower than dusk, except poleward, out of such ground.
- A stop's aim is the allowed latitude nearest to it. The course is the aim of the nearest stop that
  the city would collect by turning for it now, and the northern wins a tie. With no such stop, it's
  the allowed latitude nearest to the city.
- He chooses again on drawing level with an outpost, and after each purchase, planting or other order,
  apart from queuing, cancelling and an order that's refused. In between, he holds his course.
- He changes only the course, and never touches the throttle or his own switch.
- Steering by hand turns the switch off. Switching it off leaves the course alone, and so does he
  while it's off.

Not proved:

- The switch starts off. Mines and seed beds start as stops, and wrecks don't. Tick "Stop here" to
  choose for yourself. A stop that's missed stays one.
- Pausing, hurrying and flipping the planting switch don't make him choose again.

### Forecasts

None of these is proved.

- "✓ on course", the tracks and the countdowns follow what the city will really do, whoever is
  steering. They don't foresee a queued purchase.
- While the pilot steers, a stop that won't be collected is "too slow there" if its aim is over 5°
  from it, and otherwise "too sharp a turn".
- The rows of "The circuit ahead" and the map's track take in the whole circuit, even if the game
  would end first.
- The pilot counts down to night or day, sounds the alarm and switches off "Hurry" only if the city
  would get there before the game ends.
- He counts down the last 60 seconds of food, allowing for births and harvests, unless it would
  outlast the game. "Food will run short" looks two circuits ahead, and counts every seed bed, since
  there's still time to steer for one.
- A halted city's rows, track on the map, choice of stop and food are judged as if it kept pace. That
  track is drawn faint.

### Controls

None of these is proved.

- You steer by pressing the globe, with the slider, or with ↑ and ↓. That goes by whole degrees, though
  a latitude that isn't a whole degree is shown to a tenth.
- With a finger or a pen, tap the globe or the slider, or drag sideways. A swipe up or down only
  scrolls.
- When a press removes, covers or moves its button, a second press at that spot does nothing for half
  a second. After that, or over 12 pixels away (30 for a finger), it counts. Keys always count.
- During a pause (P), orders still work, but nothing moves or is bought from the queue.
- While a question is open, the clock and the keys wait for its answer.

### Saving, and starting again

Proved:

- "New city" needs a yes to abandon a game that's still going.

Not proved:

- Nothing else on the page throws a city away.
- The game is saved in the browser's local storage after each order, and every second. The queue, the
  stops and "Follow the trail" are saved with the city. A new city has nothing queued, and an older
  save opens with nothing queued, the starting stops and that switch off.
- Tabs share one game, and an order in one pauses the others. Of two windows whose clocks both run,
  the first to save pauses the other, which loses up to a second of travel.
- A save is checked as it's loaded. One with too few beds, an outpost behind the city, a pilot's
  course that isn't allowed or a number beyond 10¹⁵, say, gives way to a new city. Your quickest win
  and the planting switch's setting are kept.
- The welcome then says so, until that city sets out or you found another. Doing either in another tab
  counts too, once the new city has been saved, which takes a second. A reload may drop the message.

## Limits

- A pilot who's following the trail goes on choosing his course in the night. So he may spend a queued
  engine's speed on a stop nearer the equator, and the city may then freeze.
- His warning doesn't ask whether a city that's already in the night would still get out in time.
- An engine, queued or not, may hurry the city past a stop that was "✓ on course".
- Steering by hand releases a queued building that "Would cost a stop", since the pilot is then no
  longer following the trail.
- A press that's meant to cancel a queued building, just after it was bought, orders another.
- The planting switch doesn't ask whether the city will get back to what it plants, so it may buy a
  mine that's "too slow there".
- A drag on the globe goes on steering behind a question.
- A browser that's killed may lose the last minute.
- A tab that missed another's save, as a frozen one does, catches up when it next tries to save. It
  drops the order that it was just given, without a word.
- "Hurry" stays on through a famine.
- On a phone, "Set out", "Pause" and the pilot's warnings are below the first screen.
- "Found another city" takes the focus as the game ends, so a late Space replaces the ending.

## Where the proofs stop

- They say what an order or a tick does, and not when one happens. So it's at most tested that a press
  gives the right order, and that the page gives none by itself.
- The prover can't count a page's calls, so it's only tested that one press, or one yes, builds or
  scraps just one building. What a question says is only tested too.
- Which outposts count as stops, which of them the pilot can make, and how many a purchase would cost
  are only tested.
- Three measures are only tested, against real trigonometry. Dusk's speed is within 0.2 km/h at every
  latitude, and the ground's richness is within 2 points. Nearness, which decides whether an outpost
  is crowded or on a deposit, is within 3% on a flat local map, at sample places up to 67°. On the
  sphere, the 12° between outposts can be from 10° to 14° near a pole.
- The proofs cover one game, and not the page's swapping it for another.
- Overflow is checked at run time, and no claim covers a call that panics.
- The page's claims assume that Stet's experimental runtime behaves as it's described.

## What the tests try

- Thousands of generated journeys check the rows, the tracks and the stops that a warning counts
  against what the city goes on to do. They also compare the pilot with a slow model, and a city that
  queues with one that buys by hand.
- The countdown to night or day is compared with generated cities that are near a win or a famine.
  Food's countdown is tested on examples.
- Each building is built and scrapped, with and without a question, in a city that could take or spare
  a second one.
- A plain strategy wins on four sample planets. The first circuit above is played on the page, and by
  the rules alone on generated planets.
- Scrolling and double clicks are tested in Chromium, with emulated touch and no real phone. That a
  touch which stops a gliding page gives no order was only tried by hand there. The message about a
  lost city hasn't been tried with a real screen reader.

## The code

It's all in site/src/, and each file's tests are beside it. The tests share helpers.tests and
rules/orders.tests.

| Where | What's there |
|-|-|
| rules/ | The game and its claims, with no vars or views |
| rules/game.stet and game/ | The city, with a part for each kind of order, and one for the tick |
| rules/pilot.stet and lookout.stet | The pilot's choice of course, and the forecasts |
| session.stet and session/ | The game in play, with its clock, orders, questions, saving and tabs |
| views/ | The controls. There, steering.stet decides whether a press steers |
| drawing/ | The pictures, on 2D canvases |
| app.stet | The page, and the claims about when it needs a yes |

The rules' spec functions repeat the game's prices and rates on purpose, so a change of balance has to
be made in both places. With 40 outposts, hurrying, the forecasts were measured at about 2 ms a frame,
and painting the globe takes far longer.

The page uses Stet's look, icons, dialog, tooltips and shortcuts. It leaves out these parts:

- It has no extra/zoomable or extra/gestures, because the camera follows the city, a mouse has to
  steer at once, and a swipe is left to the browser.
- It has no toasts, because harvests come every few seconds and are shown on the globe.
- It has no tabs, because every panel has to be in view while the clock runs.
- It has no extra/data_table, because the circuit ahead is a list of buttons to steer by, in one fixed
  order, with no columns to sort or filter.
