# The Price at Each Pylon

This is an island's power market, for a class to play with in the browser. It shows why electricity
can cost different amounts in towns a few miles apart, and who gains and who loses when a new line is
built. The west has cheap wind and the east has the big city, and one full line between them splits
the country into two prices. The land is colored by what one more unit would cost there, and the
contours move as the wind and the day change.

To start it, run `stet run` in this folder, and open http://127.0.0.1:8080 in a browser that has
WebGPU.

## A first lesson
1. **Pause on day 1.** The page opens at 16:00, and an hour passes in five seconds, so press the
   pause button under the map. If the time has moved on, click the chart at 16:00, and correct it with
   the arrow keys. If it's already day 2, reload. If the browser has kept an earlier map, press "The
   whole island" in the side panel.
2. **Read the map.** The bar says "One full line splits the country: $0 at West Gap, $60 at East
   Gap." That line has the tag "Full · 30". The west has wind to spare, but no more can get across.
3. **Drag from Tarn to Southsea.** Before you let go, a quote says "Saves $11,805 today, for $3,008".
   Once you do, Tarn's price rises from $0 to $10, and the bar says "4 full lines split the country,
   and prices run from $0 to $60."
4. **Read "Who gains today"** in the side panel. The island as a whole has +$8,797, which is the
   saving less the new copper's upkeep. The first of the 16 rows is Kingsmouth, whose bills fall, with
   +$44,360. The last is the gas station at Saltmarsh, with −$27,000. The west's towns lose too, and
   Tarn has −$710. On the map, each of those sites has a + or a −.
5. **Ask why.** Click Tarn, and its card says that one more unit would come from Sealsand, for $10.
   Then press Undo, and let the class look for a better line.

## What else you can do
- **Drag to open ground** to plant a pylon at the end of a line, or off the map to drop the line.
- **Click a site** to change its size or its cost. Its card draws the day's prices against the
  baseline's, and a generator's says whether it pays its way. Click a line, on the map or on the card
  of either end, to see what it carries and earns.
- **Use the tools** beside the map to build towns and generators, or to cut. There are four maps to
  start from, and one of them is bare.
- **Drag along the chart** to set the time, or hold the wind at a calm or a gale.
- **Zoom** with the wheel or a pinch, and pan by dragging open ground.
- **Press "Map only"** for a projector.
- **From the keyboard,** Tab to a site's label to open its card, or to the ring in the middle of the
  map. There the arrows pan, + and − zoom, and Enter uses the tool.

## The rules, and how sure they are
A rule that's proved holds for every input to the functions behind the page. That a click or a key
calls the right function, for the right site, day and wind, and that the page draws its answer, is
only tested. Nor do the proofs rule out a panic, as on numbers far larger than the page allows.

### The four rules of SPEC.md
1. **At every junction, the whole units in equal the whole units out.** What a town isn't given is
   counted as unmet. This is proved for every grid and every demand.
2. **No line exceeds its limit,** and no generator exceeds its capacity. This is proved too.
3. **A costlier generator never runs while a cheaper idle one could deliver in its place,** along a
   route with room. Nobody goes without while any generator could. This is proved too.
4. **Unmet demand is always shown,** down to one unit. It's proved that the bar's words tell of a
   blackout exactly when some demand is unmet, and give the total. It's only tested that they're in
   sight, that the chart shows it, and that each town in sight that goes short has a red ring and an
   "unmet" tag.

### The market
Power can be steered, and lines lose none of it. A generator starts and stops at once, and offers its
true cost. A unit of unmet demand counts as costing $300, which is more than any generator, and that's
the price wherever no more can be had. The market is cleared every five minutes of its day.

These are proved:

- No other plan that balances and keeps the limits costs less, and clearing a market always ends.
- A junction's price is exactly what one more unit of demand there would add to the cost.
- A price below $300 is traced to a generator that has a unit to spare at that cost, along lines that
  have room for it, and through no junction twice.
- A line's ends only differ in price if it's full, and then its power runs toward the dearer end.
  Exactly the lines whose ends differ count as "Full". Widening any other saves nothing in that market.
- No generator or line makes a loss, leaving aside upkeep. The bills, with unmet units at $300, equal
  the costs plus the generators' profits plus the lines' rents.
- Adding or widening lines never raises the cost of fuel and blackouts. It may well raise one town's
  price, or cost more in upkeep than it saves.
- The market that's cleared has the map's own sites and lines. Only towns want power, and never more
  than their size. A generator offers no more than its size, at its own cost, and all of it unless
  it's a wind or solar farm.

These are only tested:

- Towns share a shortage in proportion to their demand, as far as their lines have room. Power doesn't
  go round in circles.
- The weather and the hour decide just how much a town wants and a farm offers.
- The gains, the quotes, the chart and a card's prices and profit count 24 markets, one at half past
  each hour, for the clock's day and wind.
- The chart's red is the worst shortage in any of an hour's twelve markets. It comes from a quicker
  search, which the tests compare with the market.

### Changing the map
These are proved:

- No two sites have one name, a pair of sites has one line at most, and every line's ends exist. A
  name finds its site, and two ends find their line. A starting map is checked for this as it's made.
- Stringing adds one strand of 10 units to a pair, and is refused only at six. Cutting takes one off.
  A slider changes one setting of one site. Building adds one site, or is refused and changes nothing.
  Demolishing removes one site and its lines. Each leaves the other sites and lines as they were.

These are only tested:

- A new site has to be at least nine miles from any other, and only wind farms and pylons can stand in
  the sea.
- The last 200 steps can be undone. Slides of one slider in a row are one step, however far apart
  they are.

### Who gains
"Who gains today" compares the map with a baseline, which at first is its start.

These are proved:

- "Judge from here" makes the baseline exactly the map, and "Back to baseline" makes the map exactly
  its baseline, with its own towns. Stringing, cutting, sliding, building and demolishing never change
  the baseline.
- A new site never gets the name of one in the baseline, and a name that's on both maps has the same
  kind and place on both.
- The baseline's side has just the baseline's lines, pylons and generators. Its towns have today's
  sizes, or 0 if they've been demolished, and today's new towns stand there with no lines. That both
  sides have the same day, wind and sizes of town is checked on every call.
- Each site gains the rise in its profit and the fall in its bill, and earns nothing on a side that
  lacks it. The lines together gain the rise in their rent. Those gains add up to what's saved, and so
  do the panel's rows.
- Take three maps with the same towns, day and wind. The gains from the first to the second, plus those
  from the second to the third, equal those from the first to the third. That holds for every site, for
  the lines and for all four totals.
- In an hour, a site with the same generator and demand on both sides gains nothing if its price
  doesn't change. Such a town gains its demand times the fall in its price, and such a generator never
  loses by a rise or gains by a fall.
- The saving that's worked out for a quote is exactly what the new lines would add to that day's.

These are only tested:

- Each row has its own site's gain, and a quote is for the strand that's being dragged.
- The panel depends only on the two maps, the day and the wind. Maps are compared by what's on them,
  so a line that's cut and strung again, either way round, is no change. A baseline that's the same as
  a start goes by that start's name, however it was reached.
- Demolishing a site reads as cutting it off and sliding its size to 0, and a generator that loses by
  it is listed as "demolished". So a generator with no capacity counts as none.
- The totals show whenever a line or a generator differs. When they're hidden, nobody gains.
- The two buttons are each one step to undo, and are disabled while the map is its baseline. Starting
  again, undo and redo can change the baseline too.
- "The island as a whole" is the saving less the rise in upkeep. The rows, the map's + and −, and a
  quoted saving are before upkeep, which affects no price. A day's upkeep is $100 for each mile of each
  strand, and this much for each unit of a station's capacity, running or not:

| wind | solar | nuclear | hydro | coal | gas | oil |
|-|-|-|-|-|-|-|
| $400 | $200 | $1,200 | $900 | $600 | $300 | $100 |

### Presses and swipes
Two rules of Cut are proved, with the sizes of the discs and lines taken from the code that draws them.
For a place that's on a disc, it always picks a site whose disc that is. For a place that's on a line,
it never picks a site, unless the place is on that site's disc too.

These are only tested:

- With Cut, a press just off the discs takes whichever is nearer, a line or a disc. A name takes the
  press and does nothing, even over a disc, and a price lets it through to what's beneath.
- With the copper tool, a site's price and name are the site, from corner to corner, to click, to drag
  from and to let go on. A name that isn't shown takes no press.
- Where a label lies over another label or a disc, the one on top counts. Labels are over discs, and a
  newer site's label is over an older one's.
- A press counts where it lands, even if it slips a little before it lifts.
- Off the map, a swipe up or down only scrolls. A slider or a chart waits until a finger has lifted
  where it landed, or has gone 16 pixels, and further across than up or down. A finger that lands to
  stop a coasting page sets no slider, and cuts or builds nothing.
- Choosing a site or a line, or building a site, scrolls its card's title and explanation into sight,
  and no further. The tap that does so presses nothing else. The clock, the sliders, undo and redo
  scroll nothing.
- The keyboard can open every line, use the tools, and get the quotes that a drag does. The keys or a
  finger can read each hour's prices on a card.

### Tags
Wherever the map has room for names, each tag tries a few spots nearby, to keep off the sites' labels.
The proofs take those spots and the labels' estimated sizes as given.

These are proved:

- "Unmet" tags never overlap each other, and lie wholly on any map that has room for one. One is only
  left out if another is in its way. It only covers a label if every spot that it tries is on or beside
  a label or another "unmet" tag.
- A + or a − moves at most 18 pixels each way, and only if it's on or beside a label. It only stays on
  a label if every spot that it tries is on or beside one too.
- Each full line that's given gets a tag, at one of the spots that it tries. It only covers a label or
  an earlier "Full" tag if all of those spots are on or beside one.

These are only tested:

- An "unmet" tag stays near its town. At 1280×780, none covers a price on the unzoomed island.
- A "Full" tag is halfway along its line. If a label or another such tag is in its way, or it would read
  as another full line's, it moves along its own line, to either side. With no free spot, it stays.
- At 1280×780, and in "Map only" at 1024×600, no "Full" tag covers another or a label after any one new
  strand on the unzoomed island. That's tried at four hours in each wind, by estimated sizes. After the
  lesson's strand, nothing covers a "Full" tag, a + or a − at any hour of a day, in any wind.

### Map only
"Map only" puts away the bar, the tools, the advice, the chart and the side panel. A strip on the map
has the day and time, Pause, Play and Fast, and "Show everything". In a blackout it also has the bar's
count of what's unmet.

It's proved that going in or out stores nothing, and doesn't edit the map, undo, redo, or set the time,
the speed or the wind, in any of the ways that the page has today.

These are only tested:

- Everything reads the same afterward, prices included, and the view is kept. The next visit shows
  everything.
- "Show everything" or Escape brings the rest back, but while a line is being dragged, Escape only
  drops the line. The keyboard's focus passes between the two buttons.
- Going in picks up the copper tool. Stringing, panning, zooming and the keys for undo and redo work as
  before. A click marks a site and its price's route, and its card is in sight once the rest is back.
- At 1024×600 the strip covers no site or label of the unzoomed island, even in a blackout.

### Keeping a map
The browser keeps one map and its baseline after each change, undo and redo, and the next visit opens
on them. The clock, the wind and the zoom begin afresh, with nothing to undo.

What's kept is only used if the baseline can be made again from one of the four starts, and the map
from the baseline, by moves that a student has. It's checked on every reading that this gives exactly
what was stored. Otherwise the whole island opens, and the page says so.

These are only tested:

- Every map that a student makes is stored and accepted again, and one that they couldn't have made is
  refused. A map that was kept before there were baselines has its start as one.
- Open tabs don't change each other's maps. The map that was changed last is kept, and a click that
  changes nothing doesn't count.
- The browser only asks before a tab is left if its map was changed there and isn't the one kept, as
  when it couldn't be stored or another tab's came later. A starting map whose changes have all been
  undone doesn't count as changed.

### The window and the picture
All of this is only tested, most of it in seven sizes of window, from 320 pixels wide.

- Undo, Redo, "Map only" and its strip show without scrolling, and the advice covers no label.
- A resized window keeps the place in the middle, and the zoom as a multiple of the one that fits the
  island.
- A small map names only the sites in the advice. It still tags its full lines at 1024×600, but not on
  a phone until it's zoomed in.
- The picture has its regions, contours, pulses, sites, wind and alarms, and the page has its words.

## Limits
**No real touch screen has been tried, and nor has Safari.** Touches were emulated in Chromium, and the
shaders have only been run on its software GPU. A test's page can't coast, so stopping one with a finger
was only tried on the built site.

### In a lesson
- A line gets no credit for ending a blackout that misses the half hour, so its quote may begin "Saves
  $0 today".
- Of two full lines in a row, only the one whose ends differ in price is tagged. Widening either alone
  is quoted at $0, and nothing hints that widening both would save.
- A price's route vanishes while the mouse is on any line, so you can't point along its arrows.
- A slide that ends where it began is still a step to undo, and ends any chance to redo.
- The pulses would stop on a display that's left on for about five days, or for 33 hours at 144 frames
  a second. That was worked out from the code, and not seen.

### On a large map
Nothing but their spacing limits the number of sites, and a large map is slow. With about two lines for
each site, a change takes half a second at 40 sites, and seven seconds at 160. On a map that's packed
with 234 of the largest size it takes about 23 seconds, and so does opening the page. With a line
between every pair of 182 sites, opening takes two minutes. If the baseline is as packed, opening it or
changing a town takes half as long again.

### On a crowded or small map
- A town whose "unmet" tag is left out has only its ring until the map is zoomed in.
- A "Full" tag with no free spot may be covered. Of two full lines that run side by side, one's tag may
  be as near to the other.
- A +, a − or an "unmet" tag may overlap a "Full" one. On a map too small for names, any tag may cover
  a price.
- On a phone the card is below the tools and the chart, so what was tapped may scroll out of sight. At
  430×932 the whole island stays. At 390×800 the part from Saltmarsh southward does, and at 320×568 or
  667×375 none of it.
- A phone on its side can have almost no map. At 844×340 it's 85 pixels high, until "Map only" is
  pressed.
- Once the map is zoomed in, Tab goes to labels that are out of sight, and the map doesn't follow.

### On a projector
- The strip can hide a site that's built or panned under it, and a line that's let go on it plants a
  pylon there. "Unmet" tags and quotes are drawn over it.
- The page scrolls while "Your changes couldn't be saved" shows, as it does after any change if the
  browser's storage is blocked.

### In what's kept
- There's only one kept map, and it's easily lost for good. Work in one tab and close it, then make a
  change in another that was open, and the first one's work is gone with nothing asked. So is a map
  after "Start again with" and a reload.
- A browser that crashes can lose its last minute of changes.
- If a starting map's sites or lines are ever changed in the code, the maps that were kept from it may
  be refused.
- A map from before there were baselines that has no site left of "No lines yet" gets "Bare land" as
  its baseline, since the two can't be told apart.
- A name such as "Ashby 30" is accepted without a check that the land has room for all the towns that
  would have come before it.

## For the next programmer
To check a change, run `stet prove --thorough && stet test --thorough --scripts`, which takes about a
quarter of an hour. The code is all in site/src, and each claim is beside the code that it's about.

- **rules/** is the market, in whole numbers. Start at market.stet, and then read promises.stet.
- **land/** has the island, its weather and its sites. country.stet changes the map, gains.stet compares
  two maps, and kept.stet reads a stored one.
- **scene/** draws the picture, and picking.stet finds what's at a place in it.
- **page/** has the state, in session.stet, and the controls. pressing.stet says what a press means, and
  tools.stet does it. overlay.stet draws the words on the map, and the three files that end in
  _tags.stet place the tags, as the rectangles of rects.stet.
- **The tests** share page/steps.tests, land/moves.tests and land/by_name.tests. app.tests looks at the
  picture, and page/lessons.tests has the lesson above.

The page uses Stet's look, data table, gestures, undo, storage slot, icons, shortcuts, toasts and
tooltips. It leaves out zoomable, since the GPU draws the map again at each zoom and a drag may be a new
line; combobox, since a plain select is enough for a few dozen sites; panes, since the side panel has no
use for more room; and dialog, since every change can be undone. Stet has no part for charts, so the
day's and the cards' are drawn by hand. Its range_slider has two thumbs, so the sliders are the
browser's, by way of page/range_input.stet.
