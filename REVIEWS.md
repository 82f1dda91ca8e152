# Reviews

## 2027-01-09, at 62d9c81
One small bug. No wrong price or gain was found, no panic, and no lost map but in the ways that
README.md gives.

### What was tried
All of it was on the built site in Chromium, mostly without a GPU. Pictures came from the software one.

- About 2,200 random steps on the four starts: building, stringing, cutting, sliding, judging, undoing,
  reloading and "Map only". In 183 of their markets, the prices and the cost matched a separate
  least-cost solver, every junction balanced, no limit was passed, and every shortage was shown.
  Quotes came true, the rows added up, and reloading or going in and out changed no figure.
- "Map only" by mouse, finger and keys, in ten windows, with Escape during a drag, a pan, a tooltip
  and a toast. Each of the island's 190 possible first strands, at 1024×600.
- Two tabs, storage that's blocked or cut short, 205 steps to undo, a map with no height, and 32 random
  maps that were kept by the program as it was before baselines.
- Maps of 40 to 234 sites.

### Bugs
1. **A clicked site's card opens out of sight once the side panel has been scrolled.**
   - Input: on a first visit at 1024×600 or 1280×780, drag from Tarn to Southsea. Turn the wheel one
     notch (120 pixels) over the panel, as you must at 1024×600 to read the last row of "Who gains".
     Click Kingsmouth.
   - Right answer: its card comes into sight. The advice says "Click one to see why it has its price",
     and README.md that a click shows which generator sets it.
   - What it did: the map marked Kingsmouth and its route, but the panel looked just as before. The
     whole card, 376 pixels high, was above the window, with its top at −448. With the click made in
     "Map only", the card came back with its name and price cut off.

### For the owner to decide
README.md names the first six gaps, and each was seen. The last two may well be deliberate too.

- **One kept map is easily lost for good.** Open two tabs, work in one and close it, then make one
  change in the other: the first tab's work is gone, and nothing asks. So is a kept map after "Start
  again with" and a reload.
- **One "Full" tag can hide another, and so give a line the wrong limit.** In "Map only" at 1024×600,
  at 16:00 on day 1, string Loch Dam to Southsea. Its "Full · 10" covers the "Full · 30" of West Gap to
  East Gap, and reads as that line's. Crow Cross to Kingsmouth covers a third of the same tag.
- **A line that ends a blackout can be quoted as saving $0.** On bare land at 19:00, give a town of 40
  a gas station of 39, by four strands. The bar has "Blackout: 1 of 40 units unmet". A strand from a
  second gas station ends that, and its quote begins "Saves $0 today".
- **A large map is slow to change.** With about two lines for each site, one move of a slider took
  0.5 s at 40 sites, 1.4 s at 80 and 7 s at 160. At 234 sites of the largest size it took 23 s, as did
  opening the page, with a second browser at work. README.md says about ten seconds.
- **The strip can hide a site.** In "Map only", a line that's let go on "Show everything" plants a pylon
  under that button. One that's let go on the side panel is dropped.
- **Crowded towns lose their "unmet" tags.** Of 117 dark towns, 113 had one at 1024×600 and 73 at
  390×800. The bar's total was right.
- **A route vanishes while the mouse is on any line.** In "Map only", click Tarn and point along its
  gold arrows, as a teacher would. They all go until the mouse is off the line.
- **"Map only" scrolls while "Your changes couldn't be saved" shows,** as it does after any change if
  the browser's storage is blocked.
