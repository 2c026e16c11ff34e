# Reviews

The ticket "Keep the map still under my finger" dealt with all three bugs below, with the first
review's questions 1 and 2, and with the second's 1 and 3. The other questions are still open.

## 2027-01-08, at b6a616b

One small bug was found. No lost work or wrong figure was found in ordinary play.

### Bug: in Week, a ring on the map's bottom edge is cut off

- **Input:** open `?valley=1&run=week` and drag a dam from (73,88) to (102,81), in cells. Its lake
  spills off the map at (85,95).
- **Right answer:** a whole ring, as Day shows for the same dam. README.md says that each ring is
  orange with a white rim all the way round, on all four edges, and SPEC.md that the outlet is
  always marked.
- **What it did:** the chart's panel hides the bottom third or so of the ring, at 1440 by 900 and at
  390 by 800. The rest still shows. The test "a ring can be seen whole on any edge of the map" fails
  on this dam if its page is opened in Week.

### For the owner to decide

1. **A week that's only lit by extra wind earns no stars,** though the ticket gives them to any week
   that's lit to its end. In valley 1, draw Dam A (67,25)-(71,29) at 51 m, Dam B (57,64)-(64,64) at
   37 m and the tunnel (70,24)-(60,68), and set all seven nights to 6. It's lit for all 126 hours at
   $168M, and gets no stars or best price. The advice, Help and README.md say why.
2. **A week with no wind at all can be blamed on the drop.** In valley 51, draw Dam A (14,50)-(23,50)
   at 74 m, Dam B (84,34)-(84,40) at 36 m and the tunnel (20,49)-(83,36). That's the surveyor's
   design, and wins the usual week. With all seven nights at 0, the advice is "The lakes came too near
   to one level. Find two that are further apart in height", though no water moved and no lakes
   could have helped. It follows README.md, where too little drop comes first.
3. **Six weeks may be impossible, and the page doesn't warn of that:** valleys 117, 121, 209, 471, 627
   and 798. A short random search won the other 23 that the surveyor gave up on, so README.md's
   "Nobody has shown that those can be won" now holds only for these six. One was replayed on the
   page: in valley 931, Dam A (133,86)-(143,82) at 40 m, Dam B (132,32)-(140,24) at 24 m and the
   tunnel (137,83)-(136,27) earn three stars for $246M.
4. **A tab that's still running an early release drops the kept designs,** as README.md warns. After a
   win in valley 1 and Clear, one drag in valley 2 on a build of 388bee1 left "Best so far: $180M"
   with no "Bring back best", and no notice.
5. **A save that's cut short opens as a new game, with no notice.** The day's stars and the design on
   the map are gone. The old text is kept under `two-lakes.unread`, but the page can't bring it back.

### What was tried

- **The rules:** 36,000 random pairs of dams in 60 valleys, against a flood fill written for this
  review. Every cell's level and every refusal for flooding agreed. In the 10,350 that could run, no
  trim changed either lake, and under random winds water was conserved, more wind never brought the
  first blackout sooner, and no week gave more energy than its wind had.
- **README.md's limit on energy:** with the wind at 6, small lakes gave back up to three times what
  the pumps paid, and none that gained lit the town for more than 75 minutes.
- **The built page, in Chromium:** a week played to its end; a night's wind picked by keys during a
  run; Undo after Clear and after "Usual wind"; a winner replaced, brought back and reloaded; two
  tabs with different winds; full storage, which gives a notice; a drag released off the map; quick
  presses on "Previous valley"; bad addresses; walls right across the map; and the week's controls at
  widths from 320 to 1920.
- **Not tried:** a real phone, or any other browser.

## 2027-01-08, a second review, at 79868ee

Two bugs were found, both in the built page in Chromium. Nothing panicked, and no saved work was
lost. The code is the same as at the review above, so its bug and its questions still stand.

### Bug 1: the map moves in the middle of a drag, so a line ends in the wrong place

- **Input, on a phone:** at 390 by 800 with touch, open `?valley=1` and drag dams from (67,25) to
  (71,29) and from (57,64) to (64,64), in cells. Swipe the page up by 170 px, which shows the map and
  both sliders together. Drag the tunnel from (60,68) to where (70,24) was as the drag began, a pixel
  at a time, and lift. Run the day.
- **Right answer:** the map keeps still, and the tunnel ends at (70,24). That's what the same drag
  gives before the swipe: $202M, lit all day, and two stars. coach.css itself says that new advice
  mustn't move the map during a drag.
- **What it did:** the page jumped up or down by 9 px, which is over three cells, ten times in that
  one drag. The tunnel ended at (70,27), for $197M, and the lights went out at 23:45. One more
  movement of the finger before it lifts does put the end back under it. The page jumps at any scroll
  from 145 to 220 px, and in Week too, and while a dam is drawn.
- **On a laptop, with scrollbars that take up room:** at 1366 by 768, draw the same two dams. The map
  slides 7.5 px to the left during the second, which ends at (65,64) and is 59 m tall, where 1440 by
  900 gives (64,64) and 57 m. It also slides at 1280 by 720 and 1536 by 730.

### Bug 2: the same wall is charged more when its line runs further over dry ground

- **Input:** in valley 9, drag a dam from (87,16) to (90,19) and set it to 50 m. Then draw it along
  the same line from (83,12) to (94,23), also at 50 m. The added ground is all above the crest, so the
  wall has the same cells and crest, and the lake is the same.
- **Right answer:** README.md charges $10,000 a meter for footing and $250 for each cubic meter of
  wall. There's 566 m more footing and no more wall, so the second costs $5M or $6M more.
- **What it did:** $32M and then $44M, which is $12M more. In valley 1 at 58 m, (66,27)-(72,27) is
  $65M and (60,27)-(78,27) is $78M, where the footing adds $6M.
- **Before it's fixed:** README.md also promises that a design's price never changes, and the atlas,
  the weeks and players' saves all hold these prices. So the owner may prefer to change the wording.

### For the owner to decide

1. **A press on the chart doesn't set the clock to the time that's under it,** except in the middle.
   At 390 by 800 in Week, a tap on Monday's dawn gives 02:13, and at 1440 by 900 a click gives 04:19.
   In Day they give 05:43 and 05:52.
2. **A phone on its side can't show the whole map.** At 844 by 390 the map is 552 px tall, and one
   finger on it draws and doesn't scroll.
3. **A dam's label can hide houses on a phone.** With bug 1's dams, Dam A's covers much of Kelthwaite.
4. **With forced colors, as in Windows' high contrast, the rings are black with no rim.** During a run
   of the ticket's winner, they can hardly be told from the tunnel's ends.

### What was tried

- **All 1,969 of the surveyor's designs,** for days and weeks, through the rules. Every line is long
  enough to draw, no wall can be trimmed, and each week's design also wins the day. By a copy of the
  hints' rule, a traced hint always quotes its own height. A tunnel between the lakes' deepest cells
  wins in all but 20 weeks, such as valley 43's.
- **5,670 random actions on the built page,** by mouse, finger and keys, starting from 189 of those
  designs in nine window sizes. There was no error, sideways scroll, overflowing advice or label
  outside the window, and the prices and the water always added up. But 65 of the 189 came out
  differently when they were traced. Three were followed up, and the map had moved in each (bug 1).
- **Leaving and coming back:** the browser's Back, with the page cached and not, after a change of
  design or wind. Also storage that's refused altogether, Ctrl+Z after the focused button has gone or
  while Help is open, and another valley during a run. All of those held.
- **Not tried:** a real phone, any other browser, or a screen reader.
