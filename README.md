# The Price at Each Pylon

An island's power market, drawn in the browser by WebGPU. The west has cheap wind and the east has
the big city, and one full line between them splits the country into two prices. The land is colored
by what one more unit would cost there, and the contours move as the wind and the day change.

    stet run    # serves it at http://127.0.0.1:8080, for a browser that has WebGPU
    stet prove --thorough && stet test --thorough --scripts

- **Drag from one site to another** to string a strand of copper, which carries 10 units. The panel
  then shows who gains and who loses today. Drag to open ground to plant a pylon, or off the map to
  drop the line.
- **Click a site** to see which generator sets its price, and to change its size or its cost. Its
  card draws the day's prices against the baseline's, and a generator's says whether it pays its way.
  Click a line, on the map or on the card of either end, to see what it carries and earns.
- **Build** towns and generators, **cut** lines, and undo up to 200 steps. There are four maps to
  start from, one of them bare.
- **Judge from here** to compare the next plan with this one, and go **Back to baseline** to try
  another.
- **Come back later,** and the page opens on the map that you left.
- **Drag along the chart** to set the time, or hold the wind at a calm or a gale. The wheel or a
  pinch zooms the map, and dragging open ground pans it. A resized window keeps the place in the
  middle, and the zoom as a multiple of the one that fits the island.
- **Press "Map only"** for a projector, and the map fills the window.
- **From the keyboard,** Tab to a site's label to open its card, or to the ring in the middle of the
  map. There the arrows pan, + and − zoom, and Enter uses the tool.

## Judging a plan
"Who gains today" compares the map with a baseline, which at first is its start. It depends only on
those two maps, the day and the wind.

- Each side has its own lines and generators, and both have today's towns and demand. A new town has
  no lines on the baseline's side, and a demolished one wants nothing there.
- Demolishing a site reads as cutting it off and sliding its size to 0. A generator that loses by
  that is listed as "demolished". A new site never gets the name of one in the baseline.
- The totals show whenever a line or a generator differs. "The island as a whole" is the saving less
  the rise in both upkeeps. The rows, the map's + and −, and a line's quoted saving are before upkeep.
- "Judge from here" makes the map the baseline, and "Back to baseline" puts that map back, with its
  own towns. Each is one step to undo, and is disabled while the map is its baseline. Only the first,
  starting again, undo and redo change the baseline.

Upkeep is paid by the day, and affects no price. Copper's is $100 for each mile of each strand, and a
station's is for each unit of capacity, running or not:

| wind | solar | nuclear | hydro | coal | gas | oil |
|-|-|-|-|-|-|-|
| $400 | $200 | $1,200 | $900 | $600 | $300 | $100 |

## Map only
"Map only" is in the top bar. It puts away that bar, the tools, the advice, the chart with its
controls, and the side panel. A strip on the map has the day and time, Pause, Play and Fast, and
"Show everything".

- That button or Escape brings the rest back. While a line is being dragged, Escape only drops the
  line. The keyboard's focus passes between the two buttons.
- Going in picks up the copper tool. Stringing, panning, zooming and the keys for undo and redo work
  as before. A click marks a site and its price's route, and its card is there once the rest is back.
- Going in or out keeps the view, as a resize does. It changes nothing in the map, its baseline, the
  steps to undo, the clock, the wind or any price. The next visit shows everything.
- During a blackout the strip also has the bar's count of what's unmet. Unmet demand is always shown,
  and the town that has it may be out of sight.

## Tags
Wherever the map has room for names, a "Full" tag, a + or a − moves a little to keep off the sites'
labels.

A "Full" tag is halfway along its line. If a label or another such tag is in its way there, or it would
read as another full line's, it moves along its own line, to either side. If that line has no free
spot, as may be so on a crowded or a small map, it stays halfway and may be covered until the map is
zoomed in. Of two full lines that run side by side, one's tag may be as near to the other.

## What a swipe or a click means
- **Off the map, a swipe up or down only scrolls.** A slider or a chart waits until a finger has lifted
  where it landed, or has gone 16 pixels, and further across than up or down. A finger that lands to
  stop a page that's coasting sets no slider, and cuts or builds nothing.
- **Choosing a site or a line, or building a site, scrolls its card's title and explanation into
  sight,** and no further. One that's chosen in "Map only" does so once the rest is back. The clock,
  the sliders, undo and redo scroll nothing.
- **On a phone the card is below the tools and the chart,** so what was tapped stays in sight only if
  it and the explanation both fit under the bar. At 430×932 the whole island stays. At 390×800 the part
  from Saltmarsh southward does, and at 320×568 or 667×375 none of it.
- **With the copper tool, a site's price and name are the site,** to click, to drag from and to let go
  on. With Cut, a name does nothing, and a price lets the press through to what's beneath. A name that
  isn't shown takes no press.
- **Where a label lies over another label or a disc, the one that's drawn on top counts.** Labels are
  over discs, and a newer site's label is over an older one's.
- **With Cut, a press on a site's disc demolishes it,** unless a name is over that spot. One that's just
  off the discs takes whichever is nearer, a line or a disc. A press counts where it lands, even if it
  slips a little before it lifts.

## Keeping a map
The browser keeps one map and its baseline, after each change, undo and redo. The next visit opens on
them. The clock, the wind and the zoom begin afresh, with nothing to undo.

- Open tabs don't change each other's maps. The map that was changed last is kept, and a click that
  changes nothing doesn't count.
- What's kept is only used if the baseline can be made again from one of the four starts, and the map
  from the baseline, by moves that a student has. Otherwise the whole island opens, and the page says
  so. So if a starting map's sites or lines are ever changed in the code, the maps that were kept from
  it may be refused.
- A map that was kept before there were baselines has its start as one. If it has no site left of
  "No lines yet", it can't be told from one of "Bare land", and gets that.
- The browser only asks before a tab is left if its map was changed there and isn't the one kept, as
  when it couldn't be stored or another tab's came later. A starting map whose changes have all been
  undone doesn't count as changed.
- Closing a tab loses nothing, but a browser that crashes can lose its last minute of changes.

## What's been decided
- **Gains and quotes count 24 markets,** one at half past each hour. So a line gets no credit for
  ending a blackout that misses the half hour.
- **Maps are compared by what's on them.** A line that's cut and strung again, either way round, is
  no change. A baseline that's the same as a start goes by that start's name, however it was reached.
- **A generator with no capacity counts as none,** since it has to read as a demolished one does. So
  building one and sliding it to 0 shows no totals.
- **Slides of one slider in a row are one step to undo,** however far apart they are.
- **The number of sites has no limit** but their spacing. On a map packed with towns and stations
  of the largest size, all joined, an edit takes about ten seconds, and so does opening the page on
  it. With a line between every pair of its 182 sites, opening takes two minutes. If the baseline
  is as packed, opening it or changing a town takes half as long again.

## How it's simplified
Power can be steered, and lines lose none of it. A generator starts and stops at once, and offers
its true cost. A unit of unmet demand counts as costing $300, which is more than any generator, and
that's the price wherever no more can be had. The market is cleared every five minutes of its day.

The chart uses the same 24 markets as the gains, but its red is the worst shortage in any of the
hour's twelve.

## The rules
### Proved
These rules are about the functions behind the page. That a click or a key calls the right one, for
the right site, day and wind, and that the page draws its answer, is only tested. Nor do the proofs
rule out a panic, as on numbers far larger than the page allows.

**The market,** for every grid and every demand (site/src/rules):

- At every junction, the whole units in equal the whole units out. What a town isn't given is
  counted as unmet.
- No line exceeds its limit, and no generator exceeds its capacity.
- No other plan that keeps those rules costs less.
- A costlier generator never runs while a cheaper one has a unit to spare and a route with room to
  deliver it. Nobody goes without while any generator has both.
- A junction's price is exactly what one more unit of demand there would add to the cost.
- A price below $300 is traced to a generator that has a unit to spare at that cost, along lines
  that have room for it, and through no junction twice.
- A line's ends only differ in price if it's full, and then its power runs toward the dearer end.
  Exactly the lines whose ends differ count as "Full" on the page, so a full line with one price
  doesn't. Widening any of the others saves nothing in that market.
- No generator or line makes a loss, leaving aside upkeep. The bills, with unmet units at $300, equal
  the costs plus the generators' profits plus the lines' rents.
- Adding or widening lines never raises the cost of fuel and blackouts. It may well raise one town's
  price, or cost more in upkeep than it saves.
- Clearing a market always ends.

**The map** (land/country.stet and land/sites.stet):

- No two sites have one name, a pair of sites has one line at most, and every line's ends exist. A
  name finds its site, and two ends find their line.
- Stringing adds one strand to that pair, and is refused only at six. Cutting takes one off. A slider
  changes one setting of one site. Building adds one site, or is refused and changes nothing.
  Demolishing removes one site and its lines. Each leaves the other sites and lines as they were.
- "Judge from here" makes the baseline exactly the map, and "Back to baseline" makes the map exactly
  its baseline. Stringing, cutting, sliding, building and demolishing never change the baseline.
  Starting again, undo and redo can, and that's only tested.
- A new site never gets the name of one in the baseline, and a name that's on both maps has the same
  kind and place on both.
- The baseline's side of "Who gains" has just the baseline's lines, pylons and generators. Its towns
  have today's sizes, or 0 if they've been demolished, and today's new towns stand there with no lines.
- The market that's cleared has the map's own sites and lines. Only towns want power, and never more
  than their size. A generator offers no more than its size, at its own cost, and all of it unless
  it's a wind or solar farm.

**Who gains** (rules/tally.stet and land/gains.stet):

- Over the day's 24 markets, each site gains the rise in its profit and the fall in its bill, with
  unmet units billed at $300. A site earns nothing on a side that lacks it. The lines together gain
  the rise in their rent. Those gains add up to what's saved.
- The panel's rows add up to what's saved too. That each row has its own site's gain is only tested.
- Take three maps with the same towns, on the same day and in the same wind. The gains from the first
  to the second, plus those from the second to the third, equal those from the first to the third.
  That holds for every site, for the lines and for all four totals.
- In an hour, a site with the same generator and demand on both sides gains nothing if its price
  doesn't change. Such a town gains its demand times the fall in its price, and such a generator
  never loses by a rise or gains by a fall.
- The saving that's worked out for a quote is exactly what the new lines would add to that day's
  saving. That it's for the strand being dragged, and the upkeep beside it, are only tested.

**A kept map** (land/kept.stet) is only accepted if the map that's made again from it has exactly the
sites, lines and baseline that were stored. That's checked on every reading. That a student's map is
stored, and is accepted, is only tested.

**The bar's words** (page/words.stet) tell of a blackout exactly when some demand is unmet, and give
the total.

**Cut** (scene/picking.stet) never picks a site for a place that's on a line, unless it's on that site's
disc too. For a place that's on a disc, it always picks a site whose disc that is. Which line it picks,
what a near miss takes, and the names that it leaves alone are only tested. The proof takes the sizes of
the discs and the lines from the code that draws them.

**The map's tags** (page/unmet_tags.stet, page/nudges.stet and page/full_tags.stet) each try a few spots nearby, to keep off
the sites' labels.

- "Unmet" tags never overlap each other, and lie wholly on any map that has room for one. One is only
  left out if another is in its way. That each stays near its town is only tested.
- An "unmet" tag only covers a label if every spot that it tries is on or beside a label or another
  "unmet" tag.
- A + or a − moves at most 18 pixels each way, and only if it's on or beside a label. It only stays on
  a label if every spot that it tries is on or beside one too.
- Each full line that's given gets a tag, at one of the spots that it tries. It only covers a label or
  an earlier "Full" tag if all of those spots are on or beside one. That the spots are beside its own
  line is only tested.

The proofs take the spots to try and the labels' sizes as given. Those sizes are estimates, and on a
map too small for names the labels are ignored. Nothing keeps a +, a − or an "unmet" tag off a
"Full" one.

**Going in or out of "Map only"** (page/projector.stet) stores nothing. It doesn't edit the map, undo,
redo, or set the time, the speed or the wind, in any of the ways that the page has today. That
everything reads the same afterward, prices included, is only tested.

### Checked as it runs
- Two forecasts are only compared if they have the same day and wind, and the same sizes of town.
- A starting map has distinct names, one line at most for a pair, and no line without its ends.

### Only tested
- Unmet demand is always shown, down to one unit: in the bar or the strip, in the chart, and by a tag
  and a red ring at each town in sight that has it. The bar, the strip and the tags are tested in seven
  sizes of window, from 320 pixels wide. A tag moves a little to keep clear of another. Where a small
  map is so crowded that it can't, its town has only the ring until the map is zoomed in.
- At 1280×780, no such tag covers a price on the unzoomed island, with its towns at four sets of sizes.
  The room for each label is estimated from its name. On a map too small for names, tags may
  cover prices.
- With a strand from Tarn to Southsea, nothing covers a "Full" tag, a + or a − on the unzoomed island,
  at 1280×780 or in "Map only" at 1024×600. That's tested hourly for a day, in each wind. On other maps
  a + or a − may cover a tag.
- At those two sizes, after any one new strand on the unzoomed island, each "Full" tag is beside its
  line, and covers no other and no label. That's tested at four hours in each wind, by estimated sizes.
- The rest of "Map only". Its button and its strip are in sight in all seven windows, and at 1024×600
  the strip covers no site or label of the unzoomed island, even in a blackout. It may cover a site
  that's built in the north or panned under it. "Unmet" tags and quotes are drawn over it.
- The chart's shortages come from a quicker search (rules/shortfall.stet), which is compared with
  the market on generated grids, and each hour's with all twelve of its markets.
- The gains, the quotes, the chart and a card's prices and profit are for the clock's day and wind,
  and the gains are against the baseline. The tests read the first three back on several days and in
  each wind, and the cards in a wind that's held.
- The panel reads the same for a demolished site as for one that's cut off at size 0, through later
  changes. It reads the same however the lines were strung, and its figures add up across "Judge from
  here". When the totals are hidden they're all 0, and nobody gains.
- Which baseline is named, when the two buttons are disabled, and what starting again, undo and redo
  do to the baseline.
- Everything else that's drawn or written. site/src/app.tests looks in the picture for the regions,
  contours, pulses, sites, wind and alarms, and the tests in site/src/page read the words.
- The weather, the hours at which a forecast looks at it, and just how much a town wants or a farm
  offers in it.
- Every map that a student makes is stored with its baseline, and accepted again. So is one from before
  there were baselines. A pair that they couldn't have made is refused, but a name such as "Ashby 30"
  passes without a check that the land has room for all the towns that would have come before it.
- Where a site may be built, the rest of which site or line the pointer picks, the amounts of upkeep,
  undoing, and asking before the page is left.
- In each of those windows, Undo and Redo show without scrolling, the advice covers no label, and a
  resize keeps the view. A small map names only the sites in the advice. It still tags its full lines
  at 1024×600, but not on a phone until it's zoomed in.
- Scrolling never changes the map, what's kept, the steps or the time. Swipes of six shapes are tried
  from every slider, with touches that Chromium emulates. A test's page can't coast, so stopping
  one was only tried on the built site.
- A chosen card comes into sight in all seven windows, from either end of the scroll, and the tap that
  brings it presses nothing else.
- A label is its site from corner to corner, as the browser has drawn it, zoomed or not.
- The keyboard can open every line, use the tools, and get the quotes that a drag does. The keys or a
  finger can read each hour's prices on a card.
- Towns share a shortage in proportion to their demand, as far as their lines have room. Power
  doesn't go round in circles.

The shaders have only been run on Chromium's software GPU.

## The code
It's all in site/src. rules/ is the market, in whole numbers, and market.stet is the place to start.
land/ has the island, its weather and its sites, scene/ draws them, and page/ has the state and the
controls.

The page uses Stet's look, data table, gestures, undo, storage slot, icons, shortcuts, toasts and
tooltips. It leaves out zoomable, since the GPU draws the map again at each zoom and a drag may be a
new line; combobox, since a plain select is enough for a few dozen sites; panes, since the side
panel has no use for more room; and dialog, since every change can be undone. Stet has no part for
charts, so the day's and the cards' are drawn by hand. Its range_slider has two thumbs, so the sliders
are the browser's, by way of page/range_input.stet.
