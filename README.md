# Two Lakes and a Pipe

This is a puzzle about pumped storage, which you play in a browser. You draw two dams and a tunnel
on a mountain map. At night, spare wind pumps water from the lower lake to the upper one, and by day
it falls back through turbines to light a town. The aim is to keep the lights on for a day, or
through a week of weather, as cheaply as you can and without flooding anyone.

## Running it

    stet run --watch

That serves the game at http://127.0.0.1:8080, and needs Node 22.15 or later. The game is written in
Stet, whose pages are experimental, and it has only been tried in Chromium.

## Win your first valley

1. Open http://127.0.0.1:8080/?valley=1 in a wide window. The map has two hints that say "Try a dam
   here". If you've played before, use a private window, so that you start with no save.
2. Drag along the upper hint, from one of its large yellow dots to the other. A lake fills, and Dam
   A's card says $48M. If it has another price, press Undo and try again.
3. Drag along the lower hint in the same way. Dam B's card says $57M.
4. The key in the map's corner gives the height of the ground under the pointer, which helps you
   find deep water for the tunnel. Point at the upper lake, just above and to the right of its
   orange ring, until the key says "Ground 539 m". Drag from there to the lower lake, and let go
   just below its ring, where the key says "Ground 383 m". The tunnel's card says $91M.
5. The lower lake is bigger than it needs to be, so set Dam B's slider to 37 m. The arrow keys move
   a slider by a meter. Your design now costs **$162M**.
6. Press "Run the day". After 16 seconds, the page says **"★★★ The lights stayed on for all 18
   hours"** and "Best so far: $162M".

## How to play

Drag across a stream, from hillside to hillside, and a lake fills behind the dam. An orange ring
marks where it spills. Drag a dam's ends to reshape it, or set its height with its slider. Then dam
a second valley, well above or below the first, and drag a tunnel between the lakes. On the map, the
arrow keys, Shift, Enter and Escape do what the pointer does.

Run the day to try your design. It starts with the lower lake full and the upper one drained. Wind
pumps water uphill until dawn, at 06:00, and that has to last until midnight. Once the lights go
out, they stay out for the rest of the day. You can also set the clock yourself: a press or a drag
on the chart goes to the time that's drawn under the pointer, and the arrow keys then move it by a
minute. Once a day has been run to its end, the chart forecasts the effect of each change.

There's a star for lasting the day, another for meeting the budget, and a third for doing it more
cheaply than the surveyor. Going over budget costs stars, but is allowed. Hints show where the
surveyor put the dams, and leave out the tunnel, which joins the deep water just behind each one. In
a narrow window, the price and the budget are just above the map.

There are 999 valleys, and `?valley=12` links to one.

## The three rules, and what's proved

Here and in the sections below, what's *proved* holds for every input, and what's *only tested* has
been tried on examples. The proofs cover the answers that the code in site/src/rules/ and
site/src/layout/ gives. For every rule, these are only tested:

- That code always gives an answer, and never crashes or hangs.
- The page gives it the valley, design and wind that are on the screen, and shows its answer.
- A dam's wall stands on the right cells of the map's grid, and its crest is the right height. Given
  that, it's proved that the lakes are filled on the valley's ground with the walls on it and
  nothing else.

The look of the terrain, the prices, the stars, trimming, saving and everything on the screen are
only tested too.

**A lake never stands above its lowest outlet, and that outlet is always marked.**

- It's proved that a full lake is in one piece, and exactly as high as an outlet on its shore. Water
  can run from there off the map without climbing above that level, and no way out is lower. A lake
  never rises above that level during a day or a week.
- It's only tested that each lake and pond has a ring on its outlet, and that a player can see it.
  In screenshots at a desktop's size and a phone's, each ring has to be orange with a white rim all
  the way round: on all four edges in Day and in Week, and in Day during a drag, by night and by
  day.

**Water moved between the lakes is conserved in whole units,** which are cubic meters.

- It's proved that at every minute the two lakes hold the same total, and neither has more than its
  capacity. Neither can hold less than nothing, which is checked as the game runs wherever it isn't
  proved.
- It's proved that the water that's counted is what the lake on the map holds above the tunnel's
  mouth, leaving out pools that are stranded behind a rise. A tunnel can't drain the rest. A lake's
  level is rounded down to a decimeter.
- It's proved that the upper lake starts a run with nothing. In each minute until dawn, the pumps
  lift all the units that the wind pays for and no more, unless they run out of water or room. After
  dawn none goes up.
- It's proved that each lit minute lets fall the fewest units that pay for it. The lights only go
  out when there's too little water or drop for another minute, and then nothing moves until
  midnight.
- It's proved that over the same drop, water gives back no more megawatts than lifted it. But energy
  isn't conserved over a whole day, since each minute uses the drop that it began with. The
  surveyor's designs gain under 0.05% by that, while small lakes that fill in a minute or two can
  give back four times what the pumps paid. None of those that were tried lit the town for two
  hours.
- The figures that those sums use are only tested. They are a cell's area, a unit's energy, the
  drop, the losses, the wind and the town's demand.

**A design fails if a full lake would cover any house.** Both lakes are judged full, and a house
that's exactly at the waterline is dry.

- It's proved that a design is refused for flooding exactly when water could stand on one of the
  valley's houses, in a pool of any shape or level. No terrain has a hollow of its own, and every
  lake is found, including side ponds that a wall traps.
- It's proved that a day runs on two of those lakes, with the same cells and levels. They share no
  cell, cover no house, are at least 10 m apart in height when full, and have an end of the tunnel
  each. No day runs with a wall on a house.
- It's proved that a design can run if its tunnel joins any lake against one wall to any lake
  against the other, they're at least 10 m apart in height when full, and no house is flooded or
  built over. So a dam only has to touch its lake, and one long wall can hold both while the other
  is a token.
- If several lakes lie against a wall, the tunnel chooses which is the dam's own. Until then it goes
  by the size of the lake and of its stream, which is only tested.

## The week

A switch chooses Day or Week, for the one design on the map. Switching stops a run, and isn't a step
for Undo. The choice is kept in the tab's address, so `?valley=6&run=week` links to a week. The week
has its own stars, budget, hints, forecast, best price and kept design, under the day's rules.

A week runs from Monday 00:00 to Sunday 24:00, and only one with no blackout wins. After a blackout,
the town stays dark until it's tried again at dawn. The town asks nothing of the lakes before dawn,
so a night with no wind is no blackout in itself.

**Each day of a week starts with exactly the water that the day before left, and the town is only
lit by water that the week's wind lifted.**

- It's proved that Monday starts as a single day does, that each later day starts with both lakes as
  they were at midnight, and that every day keeps the rules above under its own night's wind.
- The days and times that are shown, the hours lit and the megawatt-hours are only tested.

**A lost week's remedy is for its first blackout.** The advice blames the first of these that
applies:

1. There was too little wind, if a night before the blackout is set below the usual, and no dawn
   until then found the upper lake full or the lower one drained.
2. There was too little drop, if it's under 10 m at the blackout.
3. A lake stopped the pumps. The last to do so is named, which is the upper if both did.
4. The tunnel wasted too much.

That order is proved. Which lake is blamed, and for which night, is only tested.

### The wind

The wind is a multiple of the town's peak demand. A single day's is always 3, and a week's is
usually this:

| Valleys | Mon | Tue | Wed | Thu | Fri | Sat | Sun |
|-|-|-|-|-|-|-|-|
| 1, 4, 7… | 5 | 4 | 1 | 4 | 2 | 2 | 4 |
| 2, 5, 8… | 6 | 2 | 2 | 2 | 4 | 3 | 3 |
| 3, 6, 9… | 3 | 4 | 6 | 0 | 4 | 3 | 3 |

You can set each night's wind from 0 to 6 at its day's name under the chart, which stops a run and
isn't a step for Undo. A changed night has an asterisk, and "Usual wind" puts all seven back. So
does a reload or another valley, since the wind belongs to the tab and isn't saved.

**A week runs on exactly the wind that its chart shows.**

- It's proved that setting a night changes that night alone, to the figure that was chosen, and that
  no night is above 6. A single day's wind is 3 whatever is set, and each day of a run has the wind
  that it was given.
- It's only tested that the usual winds are those above, that the controls, the chart, the forecast
  and the advice all get the same wind, and that a reload or another valley resets it.

**A week only earns stars and a best price if the design would light the usual week too.** If it's
only lit because the wind was changed, it earns nothing and has no record of its own, and the advice
says when the lights would go out.

- It's proved that a week counts as a win exactly when it's lit both under the wind that's set and
  under the usual. What the advice says of it is only tested.

## What the browser remembers

The browser keeps each valley's design, its best price and the design that set that price. "Bring
back best" appears beside the price when the map has a different design, and is a change like any
other. Tabs on one valley share its design, and a change in one clears Undo in the others.

**A kept design lights its valley all day, or all week in the usual wind, at exactly the "Best so
far" price, and only a cheaper win replaces it.** A win counts only for the day or the week that was
run to its end. An older save may have a price and no design, which the next win at that price or
less supplies.

- It's proved that a design counts as a win exactly when its day, or each of its week's seven days,
  is lit until midnight, and at its own price. That's checked on every call, by running the design
  again before it's kept.
- It's proved that a win is kept, with both its design and its price, unless the best price is
  already lower or a design is already kept at the same price. A valley's best price never rises,
  and its kept design is only replaced by a cheaper one.
- It's only tested that the page files each win under its own valley and its day or week, that the
  record outlasts reloads, other valleys and other tabs, and that "Bring back best" restores its
  design.

A design that's read from a save isn't run again, so one that was edited by hand is trusted. A save
that can't be read is set aside with no notice. A tab that's still running a release from before
designs were kept drops them when it saves, and leaves their prices. The weeks' wins are saved
apart, where no older release touches them.

## The valleys and the surveyor

**A valley never changes,** and nor does a design's price or its day. So a save needn't record which
ground it was made on. This is only tested: site/src/rules/atlas.csv pins the ground, houses and
targets of all 999, and weeks.csv beside it has the weeks' designs and prices.

**The surveyor's design wins every valley's day.** A valley is kept only if the surveyor finds a
design that works there, which is checked each time one is made, and tested in all 999.

**The surveyor's design for a week lights all seven days of the usual wind, at exactly its shown
price.** It has no slack, so a meter off either dam brings a blackout. This is only tested, but in
all 970 valleys that have such a design.

The surveyor gave up on the week in the other 29. There the week has no budget or hints, and any win
earns three stars. In valleys 117, 121, 209, 471, 627 and 798, nobody has shown that it can be won.
A search won the other 23, which are 11, 146, 186, 198, 244, 297, 303, 343, 351, 515, 519, 543, 548,
585, 651, 710, 737, 750, 791, 803, 838, 931 and 963, and a test plays the win in 931.

## The screen

**The map keeps its place and its size from the start of a drag to its end,** unless the player
scrolls or pinches. So a scrollbar that takes up room is always there, and the page doesn't get
shorter until the drag is over. This is only tested, in windows from a small phone's to a laptop's,
from the top of the page to its end, and with scrollbars that take up room.

**No tag of a hint, a dam or an outlet hides a house.** A tag goes beside an end of its line, or
beside its outlet, and also keeps off the rings, the dams' and hints' ends, the key and the scale.
One that has no such place within about two lines of text is left out, though its hint, dam or ring
is still drawn. An outlet that's away from its dam pulses, and it has a tag if it's 500 m away or
more.

- It's proved that each place that's chosen for a tag is wholly on the map, and covers no house or
  other tag.
- It's only tested that tags are shown at all, fit their words, and are drawn in those places,
  beside what they name and off the rings, the key and the scale. Before anything is drawn, both
  hints have room for theirs in all 999 valleys, in windows that are 320, 390 and 1440 pixels wide.

The screen has these limits:

- A phone on its side can't show the whole map.
- With forced colors, as in Windows' high contrast, the rings are black with no rim.
- On a phone the key can cover part of a hint, and the key and the place names don't avoid houses.
- A swipe that starts on the chart also sets the clock.
- A pixel of the week's chart is several minutes, so it takes the arrow keys to reach an exact one.

## Prices and finer points

- A dam is 5 to 120 m tall, and a new one rises to its lower bank. Each meter of its line costs
  $10,000 for footing, and $250 for each square meter of the wall's average cross-section. That's
  averaged over every cell of the line, including both ends and any that are above the crest. So the
  same wall costs more on a longer line, by more than its footing. In valley 9 at 50 m, a dam from
  cell (87,16) to (90,19) is $32M, and one from (83,12) to (94,23) is $44M.
- A tunnel costs $40,000 a meter, along and down.
- Each way, the machines lose 10% of the energy, and the tunnel 1% for each kilometer. The turbines
  need a drop of 10 m.
- A dam takes a hint's place if it holds water and its wall comes within 250 m of the hint's middle.
  With Hints on, its card then gives the surveyor's height there, or the nearer one's if it has
  taken both. That may be lower than a new dam rises.
- Trimming a wall lowers neither dam's lake, nor any that's larger than its own, and never stops a
  design from running. It may drain a smaller pond.
- A run of changes to one slider is one step for Undo. Running the day or the week ends it, and so
  does trimming.

## Working on the code

    stet test           # runs the tests, which need Chromium
    stet test --scripts # also looks at screenshots and real scrollbars, and needs Python 3
    stet prove          # proves the claims
    slow/atlas.sh       # checks all 999 valleys and their weeks as JavaScript, in about ten minutes

Chromium can't have its own sandbox as root, so there the tests need `STET_NO_BROWSER_SANDBOX=1`.

In site/src/, rules/ has the game with no page in it, and rules/proofs/ has its lemmas. layout/
places the map's tags, paint/ draws on the canvases, and views/ has the markup. The files beside
those folders hold the state and the wording. The page tests share what a player does and sees
through player.tests, and all tests share rules/designs.tests and rules/samples.tests. readme.tests
plays the example above.

The surveyor finds the day's design as a valley opens. The week's takes seconds, so
tools/survey_weeks.stet found them all beforehand, and the page reads them from rules/weeks.csv.

The page uses Stet's look, icons, dialog, shortcuts and extra/undo. It leaves out extra/zoomable and
extra/gestures, since they pan with a drag and here a drag draws. A pinch is left to the browser. It
leaves out toasts, since advice has to stay in view while a design is mended. The Day and Week
switch is the look's segmented buttons and not widgets/tabs, since it has no panel of its own. A
night's wind is the browser's own select and not widgets/menus' Select, since its options need no
markup, and a phone then offers its own picker. The tags don't use widgets/floating, which keeps a
box in the window but can't keep it off the houses.
