# Two Lakes and a Pipe

A puzzle about pumped storage, drawn on a 2D canvas. Draw two dams and a tunnel on a mountain map,
and keep a town's lights on for a day, or through a week of weather, without flooding anyone.

It's written in Stet, whose pages are experimental, and it has only been tried in Chromium.

    stet run --watch    # serves it at http://127.0.0.1:8080
    stet test           # needs Node 22.15 or later, and Chromium
    stet test --scripts # also looks at screenshots and real scrollbars, and needs Python 3
    stet prove
    slow/atlas.sh       # checks all 999 valleys and their weeks as JavaScript, in about ten minutes

## How to play

1. Drag across a stream, from hillside to hillside, and a lake fills behind the dam. An orange ring
   marks where it spills. Drag a dam's ends to reshape it, or set its height with its slider. In a
   narrow window, the price and the budget are just above the map.
2. Dam a second valley, well above or below the first, and drag a tunnel between the lakes.
3. Run the day, or drag along its chart. Wind pumps water uphill until 06:00, and that has to last
   until midnight. After one run, the chart forecasts the effect of each change.

There's a star for lasting the day, another for meeting the budget, and a third for doing it more
cheaply than the surveyor, whose dam sites Hints will show. There are 999 valleys, and `?valley=12`
links to one. The browser remembers each one's design, its best price and the design that set it.
"Bring back best" appears beside that price when the map has a different design, and is a change like
any other. Tabs on one valley share its design, and a change in one clears Undo in the others. On the
map, the arrow keys, Shift, Enter and Escape do what the pointer does.

## The week

A switch chooses Day or Week, for the one design on the map. Switching stops a run, and isn't a step
for Undo. The choice is kept in the tab's address, and `?valley=6&run=week` links to a week.

A week runs from Monday 00:00 to Sunday 24:00. Monday starts as a day does, and each later day with
the water where it was left. The wind blows until 06:00, usually at this multiple of the town's peak.
A single day's is always 3.

| Valleys | Mon | Tue | Wed | Thu | Fri | Sat | Sun |
|-|-|-|-|-|-|-|-|
| 1, 4, 7… | 5 | 4 | 1 | 4 | 2 | 2 | 4 |
| 2, 5, 8… | 6 | 2 | 2 | 2 | 4 | 3 | 3 |
| 3, 6, 9… | 3 | 4 | 6 | 0 | 4 | 3 | 3 |

- After a blackout no water moves until midnight, and the town stays dark until it's tried again at
  dawn. Only a week with no blackout wins.
- The town asks nothing of the lakes before dawn, so a night with no wind is no blackout in itself.
- A lost week's remedy is for its first blackout. It's too little wind if a night before then is set
  below the usual, and neither lake has stopped the pumps. Otherwise too little drop comes first, then
  the lake that last stopped the pumps, which is the upper if both did, and then the tunnel.
- The week has its own stars, budget, best price, kept design and hints, under the day's rules. Its
  chart only forecasts once a week has been run to its end, and the day's once a day has.
- The surveyor's design for the week has no slack: a meter off either dam brings a blackout. Where
  the surveyor gave up, the week has no budget or hints, and any win earns three stars. As in
  the day, Hints leave out the tunnel, which joins the deep water just behind each dam.
- The surveyor gave up on the week in 29 valleys: 11, 117, 121, 146, 186, 198, 209, 244, 297, 303,
  343, 351, 471, 515, 519, 543, 548, 585, 627, 651, 710, 737, 750, 791, 798, 803, 838, 931 and 963.
  Nobody has shown that those can be won.
- A press or a drag on either chart sets the clock to the time that's drawn under the pointer. A pixel
  of the week's is several minutes, and the arrow keys move the clock by one.

### Changing the wind

Each night's wind can be set from 0 to 6 at its day's name under the chart, which stops a run and
isn't a step for Undo. A changed night has an asterisk, and "Usual wind" puts all seven back, as does
a reload or another valley, since the wind belongs to the tab and isn't saved.

**A week that's lit under a changed wind only earns stars and a best price if the design would light
the usual week too.** If it wouldn't, it earns nothing and has no record of its own, and the advice
says when the lights would go out.

## The rules, and what's proved

The proofs cover the answers that the code in site/src/rules/ and site/src/tags.stet gives. Three
things are only tested, for every rule below:
- That this code always gives an answer, and never crashes or hangs.
- That the page gives it the valley, design and wind that are on the screen, and shows its answer.
- Which cells a dam's wall stands on, and how high its crest is. Given those, it's proved that the
  lakes are filled on the valley's ground with the walls on it and nothing else.

**A lake never stands above its lowest outlet, and that outlet is always marked.**
- Proved: a full lake is in one piece, and exactly as high as an outlet on its shore. Water can run
  from there off the map without climbing above that level, and no way out is lower. A lake never
  rises above that level during a day or a week.
- Only tested: that each lake and pond has a ring on its outlet, and that a player can see it. In
  screenshots at a desktop's size and a phone's, each ring has to be orange with a white rim all the
  way round: on all four edges in Day and in Week, and in Day during a drag, by night and by day.

**Water moved between the lakes is conserved in whole units,** which are cubic meters.
- Proved: at every minute the two lakes hold the same total, and neither has more than its capacity.
  Neither can hold less than nothing, which is checked as the game runs wherever it isn't proved.
- Proved: the water that's counted is what the lake on the map holds above the tunnel's mouth, leaving
  out pools that are stranded behind a rise. A lake's level is rounded down to a decimeter.
- Proved: the upper lake starts a single day, or Monday, with nothing. In each minute until dawn,
  the pumps lift all the units that the wind pays for and no more, unless they run out of water or
  room. After dawn none goes up.
- Proved: each lit minute lets fall the fewest units that pay for it. The lights only go out when
  there's too little water or drop for another minute, and then nothing moves until midnight.
- Proved: over the same drop, water gives back no more megawatts than lifted it.
- A limit: over a whole day, energy isn't conserved, since each minute uses the drop that it began
  with. The surveyor's designs gain under 0.05% by that, but small lakes that fill in a minute or two
  can give back four times what the pumps paid. None of those that were tried lit the town for two
  hours.
- Only tested: the figures that those sums use, which are a cell's area, a unit's energy, the drop,
  the losses, the wind and the town's demand.

**Each day of a week starts with exactly the water that the day before left, and the town is only lit
by water that the week's wind lifted.**
- Proved: each later day starts with both lakes as they were at midnight, and keeps every rule above
  under its own night's wind. So water only goes uphill before dawn, as that wind pays for it, and
  every lit minute from dawn to midnight is paid for by water that falls.
- Only tested: the usual winds, the days and times that are shown, the hours lit and the
  megawatt-hours.

**A week runs on exactly the wind that its chart shows. With the usual wind, and in Day, the results
are what they were before the wind could be set.**
- Proved: setting a night changes that night alone, to the figure that was chosen, and no night is
  above 6. A single day's wind is 3 whatever is set. Each day of a run has the wind that it was given.
- Proved: too little wind is blamed exactly when a night before the blackout is set below the usual,
  and no dawn until then found the upper lake full or the lower one drained. Otherwise the drop is
  blamed exactly when it's under 10 m at the blackout, and the tunnel only when nothing else can be.
  Which lake is blamed, and for which night, is only tested.
- Only tested: that the controls, the chart, the forecast and the advice all get the same wind, that
  a reload or another valley resets it, and that the results are what they were before.

**A design fails if a full lake would cover any house.**
- Proved: a design is refused for flooding exactly when water could stand on one of the valley's
  houses, in a pool of any shape or level. No terrain has a hollow of its own, and every lake is
  found, including side ponds that a wall traps.
- Proved: a day runs on two of those lakes, with the same cells and levels. They share no cell, cover
  no house, are at least 10 m apart in height when full, and have an end of the tunnel each.
- Proved: no day runs with a wall on a house.
- Proved: a design can run if its tunnel joins any lake against one wall to any lake against the
  other, they're at least 10 m apart in height when full, and no house is flooded or built over.
- Only tested: which lake counts as a dam's own until a tunnel joins two like that.

**A kept design lights its valley all day, or all week, at exactly the "Best so far" price, and only a
cheaper win replaces it.** That's under the usual wind. A win counts only for the day or the week that
was run to its end. An older save may have a price and no design, which the next win at that price or
less supplies.
- Proved: a design counts as a win exactly when its day, or each of its week's seven days, is lit
  until midnight, and at its own price. A week has to be lit both under the wind that's set and under
  the usual. That's checked on every call, by running the design again before it's kept.
- Proved: a win is kept, with both its design and its price, unless the best price is already lower or
  a design is already kept at the same price. A valley's best price never rises, and its kept design
  is only replaced by a cheaper one.
- Only tested: that the page files each win under its own valley and its day or week, that the record
  outlasts reloads, other valleys and other tabs, and that "Bring back best" restores its design.
- Limits: a design that's read from a save isn't run again, so one that was edited by hand is
  trusted. A save that can't be read is set aside with no notice. A tab that's still running a release
  from before designs were kept drops them when it saves, and leaves their prices. The weeks' wins
  are saved apart, where no older release touches them.

**The surveyor's design lights all seven days of the usual wind, at exactly its shown price.**
- Only tested, but in all 970 valleys that have one: it wins at that price, and has a blackout with a
  meter off either dam.

**A valley never changes,** and nor does a design's price or its day. So a save needn't record which
ground it was made on.
- Only tested: site/src/rules/atlas.csv pins the ground, houses and targets of all 999, and the
  surveyor's design wins in each. The weeks' designs and prices are in weeks.csv beside it.

**The map keeps its place and its size from the start of a drag to its end,** unless the player
scrolls or pinches. So a scrollbar that takes up room is always there, and the page doesn't get
shorter until the drag is over.
- Only tested: in windows from a small phone's to a laptop's, from the top of the page to its end, and
  with scrollbars that take up room.

**No tag of a hint, a dam or an outlet hides a house.** A tag goes beside an end of its line, or beside
its outlet, and also keeps off the rings, the dams' and hints' ends, the key and the scale.
- A limit: a tag that has no such place within about two lines of text is left out. The hint, the dam
  or the ring is still drawn.
- Proved: each place that's chosen for a tag is wholly on the map, and covers no house or other tag.
- Only tested: that tags are shown at all, fit their words, and are drawn in those places, beside what
  they name and off the rings, the key and the scale. Before anything is drawn, both hints have room
  for theirs in all 999 valleys, in windows that are 320, 390 and 1440 pixels wide.

The look of the terrain, the prices, the stars, trimming, saving and everything on the screen are
only tested. A valley is kept only if the surveyor finds a design that works there, which is checked
each time one is made.

## What the brief left open

- A day starts with the lower lake full and the upper one drained. Both are judged full for flooding.
- A tunnel can't drain water that lies below its mouths, or behind a rise in the lake's bed.
- A dam is 5 to 120 m tall, and it can't run through a house. Each meter of its line costs $10,000 for
  footing, and $250 for each square meter of the wall's average cross-section. That's averaged over
  every cell of the line, including both ends and any that are above the crest. So the same wall costs
  more on a longer line, by more than its footing: in valley 9 at 50 m, (87,16)-(90,19) is $32M and
  (83,12)-(94,23) is $44M.
- A tunnel costs $40,000 a meter, along and down.
- Each way, the machines lose 10% of the energy, and the tunnel 1% for each kilometer. The turbines
  need a drop of 10 m. Once the lights are out they stay out for the rest of the day.
- A dam only has to touch its lake, so one long wall can hold both lakes while the other is a token.
- If several lakes lie against a wall, the tunnel chooses which is the dam's own. Until then it goes
  by the size of the lake and of its stream.
- A dam takes a hint's place if it holds water and its wall comes within 250 m of the hint's middle.
  With Hints on, its card then gives the surveyor's height there, or the nearer one's if it has taken
  both. A new dam rises to its lower bank, which may be higher.
- Trimming a wall lowers neither dam's lake, nor any that's larger than its own, and never stops a
  design from running. It may drain a smaller pond.
- A run of changes to one slider is one step for Undo, and running the day or the week, or
  trimming, ends it.
- A house that's exactly at the waterline is dry. Going over budget costs stars, but is allowed.

## The code

In site/src/, rules/ has the game with no page in it, paint/ draws on the canvases, and views/ has
the markup. The files beside them hold the state and the wording. rules/proofs/ has lemmas.

The surveyor finds the day's design as a valley opens. The week's takes seconds, so
tools/survey_weeks.stet found them all beforehand, and the page reads them from rules/weeks.csv.

The page uses Stet's look, icons, dialog, shortcuts and extra/undo. It leaves out extra/zoomable and
extra/gestures, since they pan with a drag and here a drag draws. A pinch is left to the browser. It
leaves out toasts, since advice has to stay in view while a design is mended. The Day and Week
switch is the look's segmented buttons and not widgets/tabs, since it has no panel of its own. A
night's wind is the browser's own select and not widgets/menus' Select, since its options need no
markup, and a phone then offers its own picker. The tags don't use widgets/floating, which keeps a box
in the window but can't keep it off the houses.
