import browser
import /site/src/game
import /site/src/paint/land { paint_land }
import /site/src/paint/pen { map_pen }

pub view ValleyMap() {
  <div class="map">
    <canvas
      id="land"
      key={game.valley.number}
      width="2016"
      height="1344"
      role="img"
      aria-label="The mountains of {game.valley.name}"
      on.mount={if map_pen(element) is some(pen) { paint_land(pen, game.valley) }}
    ></canvas>
  </div>
}
