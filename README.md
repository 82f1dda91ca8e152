# The Price at Each Pylon

An island's power market, drawn in the browser by WebGPU. The west has cheap wind and the east has
the big city, and one full line between them splits the country into two prices. The land is colored
by what one more unit would cost there, and the contours move as the wind and the day change.

    stet run    # serves it at http://127.0.0.1:8080, for a browser that has WebGPU
    stet prove --thorough && stet test --thorough --scripts

- **Drag from one site to another** to string a strand of copper, which carries 10 units. The panel
  then shows who gains and who loses today. Drag to open ground to plant a pylon.
- **Click a site** to see which generator sets its price, and to change its size or its cost. Click
  a line to see what it carries and earns.
- **Build** towns and generators, **cut** lines, and undo any of it. There are four maps to start
  from, one of them bare.
- **Drag along the chart** to set the time, or hold the wind at a calm or a gale. The wheel or a
  pinch zooms the map, and dragging open ground pans it.

## How it's simplified
Power can be steered, and lines lose none of it. A generator starts and stops at once, and offers
its true cost. A unit of unmet demand counts as costing $300, which is more than any generator, and
that's the price wherever no more can be had. The market is cleared every five minutes of its day.

The chart and "Who gains today" use 24 markets, one at half past each hour. Gains compare the
student's lines with those that the map began with, for the same sites and weather, so demolishing a
site takes its lines out of both. Copper's upkeep is $100 a day for each mile of each strand, and
doesn't affect the prices.

## The rules
These are **proved** for every grid and every demand, by the claims in site/src/rules and on
`Country.market`.

- At every junction, the whole units in equal the whole units out. What a town isn't given is
  counted as unmet.
- No line exceeds its limit, and no generator exceeds its capacity.
- No other plan that keeps those rules costs less.
- A costlier generator never runs while a cheaper one has a unit to spare and a route with room to
  deliver it. Nobody goes without while any generator has both.
- A junction's price is exactly what one more unit of demand there would add to the cost.
- Prices only differ across a line that's full, and its power runs toward the dearer end.
- No generator or line makes a loss, leaving aside upkeep. The bills, with unmet units at $300, equal
  the costs plus the generators' profits plus the lines' rents.
- Adding or widening lines never raises the total cost. It may well raise one town's price.
- Everyone's gains and losses add up to what's saved.
- Clearing a market always ends, and the market that's cleared has the map's own sites and lines.

The proofs don't rule out a panic, as on numbers far larger than the page allows.

These are **only tested**:

- Unmet demand is always shown: in the bar above the map, and at each town that has it.
- Everything else that's drawn or written. site/src/app.tests looks in the picture for the regions,
  contours, pulses, sites, wind and alarms, and the tests in site/src/page read the words.
- How the gains are split among the sites, and that the page compares the right two days.
- The weather, and the capacity and demand that follow from it. Building, cutting and undoing.
- A shortage is shared in proportion to demand, and power doesn't go round in circles.

The shaders have only been run on Chromium's software GPU.

## The code
It's all in site/src. rules/ is the market, in whole numbers, and market.stet is the place to start.
land/ has the island, its weather and its sites, scene/ draws them, and page/ has the state and the
controls.

The page uses Stet's look, data table, gestures, undo, icons, shortcuts, toasts and tooltips. It
leaves out zoomable, since the GPU draws the map again at each zoom and a drag may be a new line;
combobox, since a plain select is enough for a few dozen sites; panes, since the side panel has no
use for more room; and dialog, since every change can be undone.
