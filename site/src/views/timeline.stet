// The day or the week from end to end, with its controls.
import /site/src/game
import ./chart { DayChart, WeekChart }
import ./reading { Reading }
import ./run_button { RunButton }
import ./winds { Winds }

pub view Timeline() {
  <section class="timeline {game.span.name}">
    <div class="controls"><RunButton/><Reading/></div>
    match game.span {
      :day => <DayChart/>
      :week => { <WeekChart/><Winds/> }
    }
  </section>
}
