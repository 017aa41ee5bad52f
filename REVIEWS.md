# Reviews

## 2027-01-08, of da2b3eb

Three bugs, all in what isn't proved. No proved rule was seen to fail.

**Tried,** on the served page in Chromium:

- 18 games of random orders, over 200,000 ticks in all, each compared step by step with a separate
  model of travel, harvests, planting, the pilot, his warnings and the queue. They never differed.
  None of them charged the beacon, so winning was tried only from a save.
- Double clicks, held keys, keys behind a question and behind "How to play", and dragging as a
  question opens. Windows from 320 to 1920 pixels wide.
- Two windows racing for a queued home, a missed save, a killed browser, full storage (the page says
  so), and saves that were cut short or odd.
- The slowest possible city with 250 stops, which took 95 ms a frame without a GPU.

Unless it says otherwise, each input starts paused on the second circuit, level with dusk at 60°N and
keeping pace, with 2 engines, 2 homes, 1 workshop, 20 people, 120 ore and 90 food, at 1280×800.

### Bugs, worst first

1. **Double-clicking a button that's over the globe steers the city into the night.**
   - Input: put a mine at 51°N, 120° ahead, switch on "Follow the trail", and press Play. Press
     "Build home", and double-click "Hold off".
   - Right: nothing changes. The player refused the purchase, and never meant to steer.
   - Seen: the course becomes 9°N, far inside the red lines, and "Follow the trail" goes off. Left
     alone, everyone is dead 36 seconds later.
   - "Build anyway" and "Abandon it" do it too. So does the game's first button: in a new game at
     1366×768, double-clicking "Set out" sets a course for 50°S, and the city dies in half a circuit.
2. **The pilot counts down to a night that will never come,** in the last seconds before a win.
   - Input: 14 engines, 8 homes, 1 workshop, the beacon, 80 people and 900 food, at 20°N and 10°
     behind dusk, with a charge of 1,750 out of 1,800.
   - Right: no countdown, and "The beacon is charging". README.md says that "the countdowns follow
     what the city will really do", and this city wins in 2 seconds, well inside twilight.
   - Seen: "Night is coming! 12 seconds away. To keep up, we need more engines or a latitude of 39°
     or higher." Heeding him would take the beacon out of the tropics. Ignoring him wins.
3. **A queued building's words push the shipyard off a narrow phone.** This is only looks.
   - Input: a screen 320 pixels wide, with 4 engines and 30 ore, following the trail to mines at
     60°N, 90° ahead and 30°N, 300° ahead, and a home that says "Queued · Would cost a stop".
   - Right: the page fits, as it does with nothing queued.
   - Seen: it's 335 pixels wide, and the Scrap buttons, dusk's speed and the plots are cut off.

### For the owner to decide

Each was seen, and could hurt a player, though no rule forbids it.

- **The queue can doom a city that's escaping the night.** With 4 engines and 28 ore, at 39°N and 23°
  behind dusk, 19 people get out alive. Queue a home, and the pilot still says "Hold on, we're
  gaining on dusk". It's then bought with no warning, since 31.3 km/h still beats dusk's 31.0, and
  everyone freezes. Should he hold up a purchase that the city wouldn't survive?
- **Steering by hand releases a building that "Would cost a stop".** With 4 engines and 29 ore, follow
  the trail to mines at 60°N, 90° ahead and 30°N, 300° ahead, queue a home, and play until it's held
  up. Press ↑, and then T again. The home has been bought unasked, and the second mine is "too slow
  there". Should stops still count while a queued building waits?
- **A queued engine can lose a stop that was "✓ on course".** With 39 ore and the next nearly dug, 18°
  behind dusk, follow the trail to a seed bed at 75°N, 31° ahead. It's collected, unless an engine is
  queued. Should an engine wait for such a stop?
- **A late cancel buys a second building.** With 4 engines, 28 ore and a wreck that holds 100 just
  ahead, queue a home, and press H to cancel just after it's bought. There are then 4 homes.
- **The switch buys mines that the pilot can't go back for.** Following the trail out of 40°N, it
  plants on a lode there, and the row says "too slow there". Should it skip those?
- **A drag on the globe goes on steering behind a question.** Hold the globe at 55°N, press W, and
  move down before letting go. The course became 19°N, while the question still spoke of 55°N.
- **A killed browser lost 48 of the 49 seconds played,** as README.md warns that it may. And a tab
  that missed another's save drops its next order without a word.

## 2027-01-08, of 0b6ffbd

A second look at the same code, where the review above didn't go. Two more bugs, both in what isn't
proved. No proved rule was seen to fail.

**Tried,** on the built page in Chromium, with no fault found but those below:

- Six whole games on new planets, played by a script through the page's controls on a faster clock.
  Four won, one of them in the southern tropics. At 2,303 moments with the beacon aboard, its charge
  and the countdowns to day and night matched a separate model, which didn't stop at a win, and so
  doesn't clear bug 2 above. The quickest win was right after each game.
- Saves that were made by building and playing 31df86f, 162f01a and 6d3c3d8, and a tab of the last of
  those left open beside a new one. Storage that's blocked, or cleared in mid-game, and the Back button.
- Keys after pressing each kind of control, Caps Lock, Ctrl, holding Enter on a button, and a burst of
  keys as a question opens. A drag that ends off the globe, a press behind a dialog, and tooltips.
- Which notes are played for a harvest, a queued purchase and the alarm. Nobody listened to them.
- Short windows, a phone on its side, and touch. Touch was Chromium's emulation, and not a real phone.

Inputs start from the same city as above. The phone's screen is 390×664.

### Bugs, worst first

1. **On a phone, scrolling the page can steer the city into the night.**
   - Input: follow the trail to a mine at 60°N, 200° ahead, and play. Put a finger on the middle of
     the course slider, which runs across the screen just under the globe, and swipe straight up to
     scroll toward the shipyard.
   - Right: the page scrolls and nothing else changes, as when the swipe starts on "Keep pace" or the
     twilight gauge. The player gave no order.
   - Seen: the page scrolls, the course becomes 0°, and "Follow the trail" goes off. Left alone,
     everyone is dead in a little over half a minute.
2. **The pilot tells a city at "58°N" that it needs a latitude of 58°.** This is only words.
   - Input: put a mine at 57.6°N, 200° ahead, press T, and play for 2 seconds. The helm says "58°N".
     Press H.
   - Right: a warning that agrees with itself and the helm, and shows that the city has to move.
   - Seen: "We'd make 21.1 km/h, and dusk makes 21.4 km/h at 58°N. To keep up, we need more engines or
     a latitude of 58° or higher." Build it anyway with the switch off, and he goes on asking for 58°
     while the helm says "58°N" and the city falls behind.
   - The rows do it too. Following the trail to mines at 49.6°N and 50°N, both say "50°N", but one is
     "too slow there" and the other is "✓ on course".

### For the owner to decide

Each was seen, and could hurt a player, though no rule forbids it.

- **Hurry stays on through a famine,** though night and day switch it off. With 12 food and Hurry on,
  "Food runs out in 22 seconds" lasted 7, and everyone had starved 20 seconds after that. Should
  hunger stop the hurrying too?
- **On a phone, a swipe on the globe steers, and doesn't scroll.** The globe is over half of the first
  screen, and "Set out" is below the edge, so a newcomer's first swipe changed the course to 71°N.
  With the page at its top, "Pause" and the pilot's warnings are below the edge too. Should they stay
  in view?
- **A late Space wipes the ending.** Press "Play" just before a win, and then Space to pause, a moment
  too late. "Found another city" has taken the focus, so the won city is replaced, with no question.
  The quickest win is saved separately. Should the ending wait a moment before it takes keys?
