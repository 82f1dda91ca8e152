# Reviews

## 2027-01-09, at 62d9c81
One small bug. No wrong price or gain was found, no panic, and no lost map but in the ways that
README.md gives.

### What was tried
All of it was on the built site in Chromium, mostly without a GPU. Pictures came from the software one.

- About 2,200 random steps on the four starts: building, stringing, cutting, sliding, judging, undoing,
  reloading and "Map only". In 183 of their markets, the prices and the cost matched a separate
  least-cost solver, every junction balanced, no limit was passed, and every shortage was shown.
  Quotes came true, the rows added up, and reloading or going in and out changed no figure.
- "Map only" by mouse, finger and keys, in ten windows, with Escape during a drag, a pan, a tooltip
  and a toast. Each of the island's 190 possible first strands, at 1024×600.
- Two tabs, storage that's blocked or cut short, 205 steps to undo, a map with no height, and 32 random
  maps that were kept by the program as it was before baselines.
- Maps of 40 to 234 sites.

### Bugs
1. **A clicked site's card opens out of sight once the side panel has been scrolled.**
   - Input: on a first visit at 1024×600 or 1280×780, drag from Tarn to Southsea. Turn the wheel one
     notch (120 pixels) over the panel, as you must at 1024×600 to read the last row of "Who gains".
     Click Kingsmouth.
   - Right answer: its card comes into sight. The advice says "Click one to see why it has its price",
     and README.md that a click shows which generator sets it.
   - What it did: the map marked Kingsmouth and its route, but the panel looked just as before. The
     whole card, 376 pixels high, was above the window, with its top at −448. With the click made in
     "Map only", the card came back with its name and price cut off.

### For the owner to decide
README.md names the first six gaps, and each was seen. The last two may well be deliberate too.

- **One kept map is easily lost for good.** Open two tabs, work in one and close it, then make one
  change in the other: the first tab's work is gone, and nothing asks. So is a kept map after "Start
  again with" and a reload.
- **One "Full" tag can hide another, and so give a line the wrong limit.** In "Map only" at 1024×600,
  at 16:00 on day 1, string Loch Dam to Southsea. Its "Full · 10" covers the "Full · 30" of West Gap to
  East Gap, and reads as that line's. Crow Cross to Kingsmouth covers a third of the same tag.
- **A line that ends a blackout can be quoted as saving $0.** On bare land at 19:00, give a town of 40
  a gas station of 39, by four strands. The bar has "Blackout: 1 of 40 units unmet". A strand from a
  second gas station ends that, and its quote begins "Saves $0 today".
- **A large map is slow to change.** With about two lines for each site, one move of a slider took
  0.5 s at 40 sites, 1.4 s at 80 and 7 s at 160. At 234 sites of the largest size it took 23 s, as did
  opening the page, with a second browser at work. README.md says about ten seconds.
- **The strip can hide a site.** In "Map only", a line that's let go on "Show everything" plants a pylon
  under that button. One that's let go on the side panel is dropped.
- **Crowded towns lose their "unmet" tags.** Of 117 dark towns, 113 had one at 1024×600 and 73 at
  390×800. The bar's total was right.
- **A route vanishes while the mouse is on any line.** In "Map only", click Tarn and point along its
  gold arrows, as a teacher would. They all go until the mouse is off the line.
- **"Map only" scrolls while "Your changes couldn't be saved" shows,** as it does after any change if
  the browser's storage is blocked.

## 2027-01-09, a second review, at 9e39155
One small bug. No wrong price or gain was found, and no panic. The code is as the first review saw it,
so that review's bug and gaps still stand.

### What was tried
It was on the built site in Chromium, with the software GPU or none. Touches were emulated.

- Scrolling by finger from each slider, and 120 random gestures of two to four fingers, which changed
  nothing. A click on each site's name, and a cut at the middle of each line in seven windows.
- What a second press lands on after "String", "Demolish" or "Line to", for every site of three starts.
  The other mouse button, the wheel and undo during a drag. The keys for undo and redo with the focus
  in each kind of control, and undo with Caps Lock and on other keyboard layouts.
- The clock run on to day 554. In 336 of its markets the chart and a card agreed with the map, and the
  page's memory didn't grow.
- "Who gains" with up to 78 rows, and 21 more sizes of window, from 360×640 to 3840×2000.
- A crash of the GPU's process, a screen of triple density, the Back button, and storage that's
  cleared while the page is open.

### Bugs
1. **Scrolling with a finger changes a station, if the swipe begins on one of its sliders.**
   - Input: on a first visit at 1024×600 with a touch screen, set the time to 16:00, drag from Tarn to
     Southsea and tap Saltmarsh. Its card pushes the totals out of sight. To reach them, put a finger
     near the left end of "Capacity" and swipe straight up by 150 pixels.
   - Right answer: the panel scrolls, and nothing else changes. Saltmarsh keeps its 45 units, and "The
     island as a whole" has +$8,797.
   - What it did: the panel scrolled, Saltmarsh fell to 4 units, and the island had −$30,503. The bar
     still said "All 132 units met". That map was kept, and a reload opened on it with nothing to undo.
   - It's the same at 390×800, and for "Cost of a unit". A swipe that begins on the day's chart sets
     the time. Undo mends the station if it's noticed before a reload. A bare slider does this too in
     Chromium, and no real touch screen was tried.

### For the owner to decide
README.md names the first gap. The others may well be deliberate too.

- **Of two full lines in a row, only one is tagged, and widening either is quoted at $0.** At 16:00 on
  day 1, string Tarn to a new pylon halfway to Southsea, and that to Southsea. Both carry 10 of 10, but
  only the first has "Full · 10". A second strand on it saves nothing, and the other's card says that
  more copper there "would save nothing". Widening both saves $5,310, and nothing hints at that.
- **A site's name isn't part of the site.** At 1280×780, a click on the middle of a name opened none
  of the twenty sites' cards, and five opened a line's. A drag from Tarn's name to Southsea's pans the
  map. With Cut, a click on Southsea's name takes a strand off its line to Sunfield.
- **On a phone, cutting a short line demolishes a site.** At 390×800, with Cut, a tap on the middle of
  the line from Holm Diesel to Little Holm demolishes Little Holm. At 320×568 and 844×390, one on the
  line from Tarn to West Gap demolishes Tarn. Undo brings them back.
- **On a phone, a card opens out of sight even before any scrolling.** At 390×800 its top is at 776.
  Whoever mends the first review's bug may want to try this too.
- **A slide that ends where it began is a step to undo.** Undo a strand, and move a slider one notch
  and back. The strand can no longer be redone, and Undo is enabled but changes nothing.
- **Tab goes to labels that are out of sight,** once the map is zoomed in, and the map doesn't follow.
- **A phone on its side can have almost no map.** At 844×340 with touch it's 85 pixels high, until
  "Map only" is pressed.
- **The pulses would stop on a display that's left on for days.** The picture's own clock no longer
  advances once it reads 524,288 seconds at 60 frames a second, or 131,072 at 144. That's after about
  five days in sight, or 33 hours. This was seen by `stet eval` of `Motion.step`, and not on the page.
