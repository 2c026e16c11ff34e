import widgets/dialog { Dialog }

pub view Help(on.close) {
  <Dialog aria-label="How to play" on.close={on.close()}>
    // The focus would otherwise go to the button, and scroll a phone to the end.
    <h2 tabindex="-1" autofocus>"How to play"</h2>
    <ol>
      <li>
        <strong>"Draw two dams. "</strong>
        "Drag across a stream, from one hillside to the other. You pay for length, and much more "
        "for height. Drag an end to reshape a dam, or set its height with its slider."
      </li>
      <li>
        <strong>"Watch the orange rings. "</strong>
        "A lake only rises to its lowest outlet, which may be a saddle far from the dam. If a full "
        "lake covers any house, the design fails."
      </li>
      <li>
        <strong>"Draw the tunnel "</strong>
        "from one lake to the other. A short one costs less and wastes less, but it can't drain "
        "water that lies below its mouths."
      </li>
      <li>
        <strong>"Run the day. "</strong>
        "It starts with the upper lake drained and the lower one full. Wind pumps until 06:00, and "
        "then the water has to last until midnight. Twice the drop needs half the water."
      </li>
      <li>
        <strong>"Then try the week. "</strong>
        "Each day starts with the water that the last one left, and some nights have little wind or "
        "none. One blackout loses the week, which has its own stars."
      </li>
      <li>
        <strong>"Test your margin. "</strong>
        "Set any night's wind from 0 to 6 under the week's chart, and “Usual wind” puts it back. "
        "Stars only go to a design that lasts in the usual wind too."
      </li>
    </ol>
    <p class="muted">
      "With the map in focus, the arrow keys move, faster with Shift. Enter begins or ends a line, "
      "and Escape calls it off."
    </p>
    <button class="primary" on.click={on.close()}>"Back to the map"</button>
  </Dialog>
}
