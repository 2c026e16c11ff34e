# Reviews

## 2027-01-08, at b6a616b

One small bug was found. No lost work or wrong figure was found in ordinary play.

### Bug: in Week, a ring on the map's bottom edge is cut off

- **Input:** open `?valley=1&run=week` and drag a dam from (73,88) to (102,81), in cells. Its lake
  spills off the map at (85,95).
- **Right answer:** a whole ring, as Day shows for the same dam. README.md says that each ring is
  orange with a white rim all the way round, on all four edges, and SPEC.md that the outlet is
  always marked.
- **What it did:** the chart's panel hides the bottom third or so of the ring, at 1440 by 900 and at
  390 by 800. The rest still shows. The test "a ring can be seen whole on any edge of the map" fails
  on this dam if its page is opened in Week.

### For the owner to decide

1. **A week that's only lit by extra wind earns no stars,** though the ticket gives them to any week
   that's lit to its end. In valley 1, draw Dam A (67,25)-(71,29) at 51 m, Dam B (57,64)-(64,64) at
   37 m and the tunnel (70,24)-(60,68), and set all seven nights to 6. It's lit for all 126 hours at
   $168M, and gets no stars or best price. The advice, Help and README.md say why.
2. **A week with no wind at all can be blamed on the drop.** In valley 51, draw Dam A (14,50)-(23,50)
   at 74 m, Dam B (84,34)-(84,40) at 36 m and the tunnel (20,49)-(83,36). That's the surveyor's
   design, and wins the usual week. With all seven nights at 0, the advice is "The lakes came too near
   to one level. Find two that are further apart in height", though no water moved and no lakes
   could have helped. It follows README.md, where too little drop comes first.
3. **Six weeks may be impossible, and the page doesn't warn of that:** valleys 117, 121, 209, 471, 627
   and 798. A short random search won the other 23 that the surveyor gave up on, so README.md's
   "Nobody has shown that those can be won" now holds only for these six. One was replayed on the
   page: in valley 931, Dam A (133,86)-(143,82) at 40 m, Dam B (132,32)-(140,24) at 24 m and the
   tunnel (137,83)-(136,27) earn three stars for $246M.
4. **A tab that's still running an early release drops the kept designs,** as README.md warns. After a
   win in valley 1 and Clear, one drag in valley 2 on a build of 388bee1 left "Best so far: $180M"
   with no "Bring back best", and no notice.
5. **A save that's cut short opens as a new game, with no notice.** The day's stars and the design on
   the map are gone. The old text is kept under `two-lakes.unread`, but the page can't bring it back.

### What was tried

- **The rules:** 36,000 random pairs of dams in 60 valleys, against a flood fill written for this
  review. Every cell's level and every refusal for flooding agreed. In the 10,350 that could run, no
  trim changed either lake, and under random winds water was conserved, more wind never brought the
  first blackout sooner, and no week gave more energy than its wind had.
- **README.md's limit on energy:** with the wind at 6, small lakes gave back up to three times what
  the pumps paid, and none that gained lit the town for more than 75 minutes.
- **The built page, in Chromium:** a week played to its end; a night's wind picked by keys during a
  run; Undo after Clear and after "Usual wind"; a winner replaced, brought back and reloaded; two
  tabs with different winds; full storage, which gives a notice; a drag released off the map; quick
  presses on "Previous valley"; bad addresses; walls right across the map; and the week's controls at
  widths from 320 to 1920.
- **Not tried:** a real phone, or any other browser.
