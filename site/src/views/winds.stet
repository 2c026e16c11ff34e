// The days' names under the week's chart, where each night's wind is set.
import icons { Icon }
import /site/src/game
import /site/src/rules/weather { Night, Weather, strongest_wind }
import /site/src/words

pub view Winds() {
  live usual = Weather.usual(game.valley.number)

  // The button goes when it's pressed, and leaves the focus here.
  <div class="winds" role="group" aria-label="Each night's wind" tabindex="-1">
    for night in 0..words.weekdays.size { <NightsWind night={night} usual={@usual.nights[night]}/> }
    if game.weather != @usual {
      <button class="small" on.click={game.restore_wind()}>
        <Icon name={icons.rotate_ccw}/>"Usual wind"
      </button>
    }
  </div>
}

view NightsWind(night: Night, usual: Int) {
  weekday = words.weekdays[night]
  wind = game.weather.nights[night]

  <label class.changed={wind != usual}>
    <span>
      {weekday.first_bytes(3)}
      if wind != usual { "*" }
    </span>
    <select
      aria-label="Wind on {weekday}"
      title={if wind == usual { none } else { "Changed from the usual {usual}×" }}
      value={wind}
      on.change={game.set_wind(night, value)}
    >
      for choice in 0..=strongest_wind { <option value={choice}>"{choice}×"</option> }
    </select>
  </label>
}
