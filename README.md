# Two Lakes and a Pipe

A puzzle about pumped storage, drawn on a 2D canvas. Draw two dams and a tunnel on a mountain map,
and keep a town's lights on for a day without flooding anyone.

It's written in Stet, whose pages are experimental, and it has only been tried in Chromium.

    stet run --watch    # serves it at http://127.0.0.1:8080
    stet test           # needs Node 22.15 or later, and Chromium
    stet prove

## How to play

1. Drag across a stream, from hillside to hillside, and a lake fills behind the dam. An orange ring
   marks where it spills. Drag a dam's ends to reshape it, or set its height with its slider.
2. Dam a second valley, well above or below the first, and drag a tunnel between the lakes.
3. Run the day, or drag along its chart. Wind pumps water uphill until 06:00, and that has to last
   until midnight. After one run, the chart forecasts the effect of each change.

There's a star for lasting the day, another for meeting the budget, and a third for doing it more
cheaply than the surveyor, whose dam sites Hints will show. There are 999 valleys, and `?valley=12`
links to one. The browser remembers each one's design and best price. On the map, the arrow keys,
Shift, Enter and Escape do what the pointer does.

## The rules, and what's proved

The proofs are about the code in site/src/rules/, for calls that return. That it always returns,
without a panic, is only tested.

**A lake never stands above its lowest outlet, and that outlet is always marked.**
- Proved: a full lake is exactly as high as its outlet, water can run from there off the map
  without climbing above that level, and no way out is lower. A lake never rises above that level
  during a day.
- Only tested: that the page draws the ring on that outlet, and the water where the rules put it.

**Water moved between the lakes is conserved in whole units,** which are cubic meters.
- Proved: at every minute the two lakes hold the same total, and neither has less than nothing or
  more than its capacity.
- Proved: from dawn, each lit minute is paid for by water that fell, and the lights only go out when
  there's too little water or drop for another minute.
- Only tested: working out a lake's capacity and level from its shape, the town's demand, and how
  fast the pumps lift.

**A design fails if a full lake would cover any house.**
- Proved: a design is refused for flooding exactly when one of the lakes that were found covers a
  house, and no such lake stops short of lower ground beside it.
- Only tested: that every lake is found, including side ponds that a wall traps.

The terrain, the prices, the stars, the saving and everything on the screen are only tested. A valley
is kept only if the surveyor finds a design that works there, which is checked each time one is made.

## What the brief left open

- A day starts with the lower lake full and the upper one drained. Both are judged full for flooding.
- A tunnel can't drain water that lies below its mouths, or behind a rise in the lake's bed.
- A dam is 5 to 120 m tall. It costs $10,000 a meter for its footing and $250 for each cubic meter
  of wall, and it can't run through a house. A tunnel costs $40,000 a meter, along and down.
- Each way, the machines lose 10% of the energy, and the tunnel 1% for each kilometer. The turbines
  need a drop of 10 m. Once the lights are out they stay out.
- A house that's exactly at the waterline is dry. Going over budget costs stars, but is allowed.

## The code

In site/src/, rules/ has the game with no page in it, paint/ draws on the canvases, and views/ has
the markup. The files beside them hold the state and the wording.

The page uses Stet's look, icons, dialog, shortcuts and extra/undo. It leaves out extra/zoomable and
extra/gestures, since they pan with a drag and here a drag draws. A pinch is left to the browser. It
leaves out toasts, since advice has to stay in view while a design is mended.
