# The City Follows Dusk

A game in a web page, drawn on 2D canvases. Day burns and night freezes, so your city has to roll
round its planet in the twilight between them. The equator is rich, but dusk races there, and every
building slows you down. Plant mines and seed beds, collect them a circuit later, grow to 80 people,
and carry a 400-tonne beacon through the tropics until it lights. A circuit takes 72 seconds, and a
game about ten of them.

It's written in Stet, whose pages are experimental. It has been tried only in Chromium.

    stet run --watch    # serves the page, and needs Node 22.15 or later
    stet test           # the page's tests need Chromium
    stet prove

## Playing

- **Steer** by pressing the globe, or with ↑ and ↓. Between the dashed red lines, dusk is faster
  than you.
- **Plant** mines (M) on gold lodes and seed beds (S) on blue springs, where they yield triple. Pass
  within 5° of one, or of a wreck, to collect it.
- **Build** engines (E), homes (H), workshops (W), and at last the beacon (B).
- **Gain a lead** at full ahead, and spend it on a dive to richer ground, or on a halt to dig.
- **Pause** (P) to think, since orders still work. "How to play" has the rest.

The game is saved in the browser every second. Tabs share one game, and those not in use pause.

## The rules that it keeps

These are proved, of the code in site/src/rules/.

- **Required speed follows from latitude.** Nearer the equator, dusk is never slower and the ground
  is never poorer. That dusk's speed is within 0.2 km/h of the true cosine's is tested, at every
  latitude.
- **Actual speed follows from engines and weight.** Top speed is thrust over total weight, and every
  building adds weight. A city that's slower than dusk loses ground in every tick. One that's in
  twilight, fast enough and told to keep pace stays in twilight.
- **Outposts yield once, and only when reached.** A tick collects just the outposts that the city has
  drawn level with, within 5° of latitude. Collecting removes them, and adds exactly what they had
  stored. How fast a store fills is only tested.
- **What's left behind waits a full circuit.** The city never turns back. A new outpost is a whole
  circuit away, and missing one puts it off by another.
- **The pilot warns first.** An ordinary purchase that slows the city goes through only if the city
  can still match dusk, both where it is and all along its course, and the pilot holds up no purchase
  after which it could. The page makes the other kind of purchase only once the player has said yes
  to a question. What that question says, and that the clock waits for the answer, are only tested.
- Everyone has a bed, the city has an engine and at most 24 buildings, and nobody dies in twilight
  while there's food.

Everything else is at most tested: the figures and pictures that the page shows, the controls,
saving, the pilot's advice, the beacon, and that a plain strategy wins on four sample planets. No
test listens to the sound.

## Where the brief was silent

- Stores and outposts weigh nothing, so a harvest can't slow the city without warning.
- An outpost is used up when it's collected. One that's missed keeps its goods.
- Buying an engine draws no warning, even if the city is still too slow, since it can only help.
  Scrapping one does, if the city would then be too slow.
- The player may overrule the pilot.
- Steering north or south costs no speed.

## The code

In site/src/, rules/ is the game, with no vars or views. session.stet holds the game in play and its
clock, drawing/ paints the canvases, and views/ has the controls.

It uses Stet's look, icons, dialog, tooltips and shortcuts. It leaves out extra/zoomable and
extra/gestures, because the camera follows the city and a press has to steer at once; toasts, because
harvests come every few seconds and are shown on the globe; tabs, because every panel has to be in
view while the clock runs; and extra/data_table, because the next four outposts are buttons to steer
by, and not a table.
