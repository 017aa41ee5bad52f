# The City Follows Dusk

A game in a web page, drawn on 2D canvases. Day burns and night freezes, so your city has to roll
round its planet in the twilight between them. The equator is rich, but dusk races there, and every
building slows you down. Plant mines and seed beds, collect them a circuit later, grow to 80 people,
and carry a 400-tonne beacon through the tropics until it lights. A circuit takes 72 seconds, and a
game about ten of them.

It's written in Stet, whose pages are experimental. It has been tried only in Chromium.

    stet run --watch    # serves the page, and needs Node 22.15 or later
    stet test           # the page's tests need Chromium
    stet prove

## Playing

- **Steer** by pressing the globe, or with ↑ and ↓. Between the dashed red lines, dusk is faster
  than you. With a finger or a pen, tap the globe or the slider, or drag sideways. A swipe up or down
  only scrolls.
- **Follow the trail** (T), and the pilot steers from stop to stop. Tick "Stop here" to choose them.
- **Plant** mines (M) on gold lodes and seed beds (S) on blue springs, where they yield triple. Pass
  within 5° of one, or of a wreck, to collect it. The switch plants for you, on every spring, and on
  a lode as soon as the mine would yield more ore than it costs. The pilot points out the same ones.
  By hand, you can plant a mine that doesn't pay.
- **Build** engines (E), homes (H), workshops (W), and at last the beacon (B). Press one that you
  can't afford yet, which is drawn hollow, and it's queued.
- **Gain a lead** at full ahead, and spend it on a dive to richer ground, or on a halt to dig.
- **Pause** (P) to think, since orders still work. "How to play" has the rest.

A latitude that isn't a whole degree is shown to a tenth, though steering by hand goes by whole degrees.

The game is saved in the browser after each order, and every second. Tabs share one game, and an
order in one pauses the others. Of two windows whose clocks both run, the first to save pauses the
other, which loses up to a second of travel. Saves are in the browser's local storage.

If the page opens on a save that it can't resume, it starts a new city, and the welcome says so until
that city sets out or you found another. Doing either in another tab counts too, once the new city
has been saved, which takes a second. A reload may drop the message. Your quickest win and the
planting switch's setting are kept.

## Queuing a building

If ore is all that a building lacks, its button and its key queue it. Nothing is paid or set aside, so
planting and other purchases may still spend the ore.

- One building is queued at a time. Queuing another replaces it, and buying another keeps it. Pressing
  the queued one cancels it, even if there's ore enough by then, or the game is over.
- It's bought in the first tick that leaves enough ore, before the planting switch spends any, and
  never while the game is paused or over.
- One that can't go ahead stays queued until it can, and its button says why.
- **The pilot's warning holds it up too,** since he has to warn before a purchase that's too heavy.
  Its new speed is red, and once there's ore enough it says "Queued · Too heavy", or "Queued · Would
  cost a stop". No question interrupts the game. To overrule him, cancel it and press it again.
- **In the night, only an engine is bought,** since the city needs all its speed to get out. Anything
  else waits, and says "Queued · Waits for twilight" if nothing else holds it up. Buying by hand doesn't
  wait.
- The forecasts don't foresee the purchase. A pilot who's following the trail chooses again after it,
  but not after queuing or cancelling, which change nothing else.
- The queue is saved with the city. Older saves and new cities have none.

## Following the trail

Mines and seed beds start as stops, and wrecks don't. A missed stop stays one, and anything within 5°
is collected, stop or not. The switch starts off, and steering by hand turns it off. Switching it off
leaves the course alone. The switch and the stops are saved with the city, and an older save opens
with the switch off and the starting stops. While it's on:

- The allowed latitudes run from 80° to the red line on the city's side of the equator, or all the
  way if there are no red lines. A stop's aim is the allowed latitude nearest to it.
- The course is the aim of the nearest stop that the city would collect by turning for it now, and
  the northern wins a tie. With no such stop, it's the allowed latitude nearest to the city.
- The pilot chooses again after every order, planting and queued purchase, and on drawing level with
  an outpost or a wreck. He never touches the throttle.
- A stop that won't be collected is "too slow there" if its aim is over 5° from it, and otherwise
  "too sharp a turn".
- He warns before a purchase, or scrapping an engine, that would make stops newly "too slow there".

Switch on or off, "✓ on course", the tracks and the countdowns follow what the city will really do.
The pilot counts down to night or day, sounds the alarm and switches off "Hurry" only if the city
would get there before the game ends. He counts down the last 60 seconds of food, allowing for births
and harvests. A halted city's rows, choice of stop and food are judged as if it kept pace.

## Limits

- When a press removes, covers or moves its button, a second press at that spot does nothing for half a
  second. After that, or over 12 pixels away (30 for a finger), it counts. Keys always count.
- Steering by hand turns off "Follow the trail", and so releases a queued building that "Would cost a
  stop".
- A queued engine never waits for the pilot, and may hurry the city past a stop that was "✓ on course".
  In the night, a pilot who's following the trail may spend its speed on a stop nearer the equator,
  and the city may then freeze.
- A press that's meant to cancel a queued building, just after it was bought, orders another.
- The planting switch may buy a mine that's "too slow there".
- A drag on the globe goes on steering behind a question.
- A browser that's killed may lose the last minute. A tab that missed another's save drops its next
  order without a word.
- "Hurry" stays on through a famine.
- On a phone, "Set out", "Pause" and the pilot's warnings are below the first screen.
- "Found another city" takes the focus as the game ends, so a late Space replaces the ending.

## The rules that it keeps

These are proved, in site/src/rules/game.stet, of each order and each tick. A tick is a 25th of a
second of play. Some gaps apply to many of the rules, and are under "Where the proofs stop".

- **Required speed follows from latitude.** Nearer the equator, dusk is never slower and the ground
  is never poorer.
- **Actual speed follows from engines and weight.** Top speed is thrust over total weight, and every
  building adds weight. Full ahead gives that speed, rounded down, and no throttle gives more. A city
  that's slower than dusk loses ground in every tick. One that's in twilight, fast enough and told to
  keep pace stays in twilight.
- **Outposts yield once, and only when reached.** The city collects each outpost that it draws level
  with, if it's within 5° of latitude, and no others. It gains exactly what was stored, and the
  outpost is gone. A store fills evenly in 60 seconds, and then stays full. No order collects
  anything.
- **Planting leaves one empty outpost where the city is,** of the kind that was asked for, with that
  ground's crop. It takes the price, and changes nothing else but the pilot's choice of course. It's
  refused just when the game is over, ore is short, or another outpost is too near.
- **The planting switch buys a mine only if its ripe yield is more than its price.** It plants every
  such mine that it may on a lode, and every seed bed that it may on a spring. It doesn't ask whether
  the city will get back to collect them.
- **What's left behind waits a full circuit.** The city never turns back. A new outpost is a whole
  circuit away. Missing one puts it off by another, and it keeps its place and its goods.
- **The pilot never steers onto ground where the city is slower than dusk,** except poleward, out of
  such ground. While he follows the trail, the course is always an allowed latitude.
- **Following changes only the course.** All these rules hold with "Follow the trail" on or off. The
  pilot never touches the throttle or that switch, and with it off, he leaves the course alone.
- **The pilot steers for the nearest stop that he can make,** and the northern wins a tie. With no
  such stop, he steers for the nearest allowed latitude. He chooses again on drawing level with an
  outpost or a wreck, and after each purchase, planting or other order, apart from queuing and
  cancelling. In between, he holds his course.
- **The pilot warns first.** He holds up a purchase if dusk would then be faster than the city,
  where it is or anywhere on the course that's set. While he follows the trail, he also holds up one
  that would cost a stop. He holds up nothing else, and never an engine. His warning has each reason
  that applies, with the true speed. He doesn't ask whether a city that's already in the night would
  still get out in time.
- **Overruling the pilot gets round nothing else.** Warned of or not, a purchase adds one building at
  its full price, and needs the same ore, plot and crew. Scrapping one gives half of its price back.
- **A queued building is bought at most once, at its full price,** and never after it's cancelled or
  replaced. In the night, the queue buys nothing but an engine. Apart from that, it buys just when an
  ordinary purchase would go through, so never against the pilot's warning, or once the game is over.
  Until then, the queue changes nothing.
- **Queuing and cancelling change only the queue.** A building can be queued just when ore is all
  that it lacks, and can always be cancelled. It stays queued until it's bought, cancelled or
  replaced.
- **Day burns and night freezes.** Each second outside twilight costs a life. On top of that, it
  costs at most one person in 200 for each degree outside.
- **In twilight, people come and go one at a time,** every three seconds. One starves if there's no
  food, and one is born if there's a spare bed and food for all.
- **Everyone has a bed,** and the city has an engine and at most 24 buildings.
- **The beacon charges just while living people carry it through the twilight of the tropics.**

These are proved of the page, in site/src/app.stet and session.stet.

- **It builds against the pilot's warning only after a yes** to that warning.
- **It needs a yes to scrap the beacon,** or an engine that the pilot says is needed.
- **"New city" needs a yes to abandon a game that's still going.** That nothing else on the page
  throws a city away is at most tested.
- **In each tick that it plays, the city moves first, the queue buys next, and the planting switch
  comes last.** Nothing else buys from the queue, and nothing else plants but the Plant order.

### Where the proofs stop

- They say what an order or a tick does, and not when one happens. So these are at most tested: that
  a press gives the right order, such as to queue and not to buy; that the page gives no order by
  itself; that nothing moves or is bought from the queue during a pause; and that the planting switch
  acts in every tick while it's on, and never while it's off.
- Which outposts count as stops, which of them the pilot can make, and how many a purchase would
  cost are only tested.
- Three measures are only tested, against real trigonometry: dusk's speed (within 0.2 km/h at every
  latitude), the ground's richness (within 2 points at every latitude), and whether two places are
  near (within 3% on a flat local map, at sample places up to 67°). Nearness decides whether an
  outpost is crowded, or on a deposit. On the sphere, the 12° between outposts can be from 10° to 14°
  near a pole.
- The proofs cover one game, and not the page's swapping it for another. So saving, reloading and
  sharing between tabs are only tested. A tab that was frozen catches up when it next tries to save,
  and drops the order that it was just given.
- A save is checked as it's loaded. One with too few beds, an outpost behind the city, a pilot's
  course that isn't allowed or a number beyond 10¹⁵, say, gives way to a new game. Telling the
  player is only tested, and hasn't been tried with a real screen reader.
- Overflow is checked at run time, and no claim covers a call that panics.
- The page's claims assume that Stet's experimental runtime behaves as it's described.

The forecast is only tested. It runs the same tick of travel as the game does, and thousands of
generated journeys check that just the rows marked "✓ on course" are collected, that the others give
the true reason, that the tracks are where the city goes, and that a warning counts the rows that then
turn to "too slow there". They also compare the pilot with a slow one, in rules/following.tests, and
a city that queues with one that buys by hand. The countdown to night or day is compared with what
generated cities go on to do as they near a win or a famine, and food's is tested on examples. With 40
outposts, hurrying, the forecasts were measured at about 2 ms a frame, and painting the globe takes
far longer.

Everything else is at most tested: what a question says, that the clock and the keys wait for its
answer, how fast the clock runs, the figures and pictures that the page shows, the controls, the
pilot's advice, and that a plain strategy wins on four sample planets. No test listens to the sound.

That scrolling and the second half of a double click give no order is only tested, in Chromium, with
emulated touch and no real phone. That a touch which stops a gliding page gives none was only tried by
hand there.

That one press, or one yes, builds or scraps just one building is only tested too, since the prover
can't count a page's calls. The test tries each building, with and without a question, in a city
that could take or spare a second.

## Where the brief was silent

- Stores and outposts weigh nothing, so a harvest can't slow the city without warning.
- An outpost is used up when it's collected. One that's missed keeps its goods.
- Buying an engine draws no warning, even if the city is still too slow, or would hurry past a stop
  that it was climbing toward. Scrapping one does, if the city would then be too slow.
- The warning about dusk's speed goes by the course that's set, even if the pilot would choose
  another after the purchase. Either warning turns a building's new speed red, and for a home, has
  the pilot say "No speed to spare".
- Pausing, hurrying, the planting switch, queuing, cancelling and a refused order don't make the pilot
  choose again.
- The rows and the map's track take in the whole circuit, even if the game would end first. A halted
  city's track on the map is faint, and is where it would go if it kept pace.
- Food that would outlast the game isn't counted down. "Food will run short", which looks two circuits
  ahead, counts every seed bed, since there's still time to steer for one.
- The player may overrule the pilot.
- Steering north or south costs no speed.
- The spacing between outposts is the only limit on a deposit, so two may stand on its opposite
  edges, and the planting switch may buy both.

## The code

In site/src/, rules/ is the game, with no vars or views. There, pilot.stet chooses the course, and
lookout.stet makes the forecasts. session.stet holds the game in play and its clock, drawing/ paints
the canvases, and views/ has the controls. There, steering.stet and double_press.stet decide whether a
press is an order. The rules' spec functions repeat the game's prices and
rates on purpose, so a change of balance has to be made in both places.

It uses Stet's look, icons, dialog, tooltips and shortcuts. It leaves out extra/zoomable and
extra/gestures, because the camera follows the city, a mouse has to steer at once, and a swipe is left
to the browser; toasts, because harvests come every few seconds and are shown on the globe; tabs,
because every panel has to be in view while the clock runs; and extra/data_table, because the circuit
ahead is a list of buttons to steer by, in one fixed order, with no columns to sort or filter.
