// The forecast, and the controls for playing a night.
import icons { Icon }
import ./blizzard { Pace }
import ./draft
import ./storms { turns_in_a_night, turns_in_an_hour }
import ./wind { Wind }

pub view Timeline() {
  <div class="timeline keep-clear">
    <PlayButton/>
    <div class="track">
      <Forecast/>
      <input
        type="range"
        aria-label="Time of night"
        aria-valuetext={storms.clock(blizzard.turns_over)}
        min="0"
        max={turns_in_a_night}
        disabled={blizzard.shown is none}
        value={blizzard.turns_over}
        on.input={blizzard.seek(value)}
      />
    </div>
    <select aria-label="Pace" value={blizzard.pace} on.change={blizzard.set_pace(value)}>
      for pace in Pace.all { <option value={pace.name}>{pace.label}</option> }
    </select>
    <button
      disabled={blizzard.shown is none or blizzard.is_dawn}
      on.click={blizzard.seek(turns_in_a_night)}
    >
      <Icon name={icons.sunrise}/>
      "Skip to dawn"
    </button>
  </div>
}

view PlayButton() {
  <button
    class="icon"
    aria-label={if blizzard.is_playing { "Pause" } else { "Play" }}
    on.click={
      if blizzard.shown is none { blizzard.run(draft.rules) } else { blizzard.play_or_pause() }
    }
  >
    <Icon name={if blizzard.is_playing { icons.pause } else { icons.play }}/>
  </button>
}

view Forecast() {
  <ol class="forecast" aria-label="The wind, hour by hour">
    for hour in 0..turns_in_a_night / turns_in_an_hour {
      start = hour * turns_in_an_hour
      gale = blizzard.storm.wind(start)
      words = "{storms.clock(start)}, {gale.describe()}"
      <li class.now={blizzard.turn / turns_in_an_hour == hour} aria-label={words} data-tip={words}>
        <WindArrow gale={gale}/>
      </li>
    }
  </ol>
}

// The arrow flies with the wind, and grows with its speed.
pub view WindArrow(gale: Wind) {
  <span
    class="arrow"
    style.rotate="{gale.heading * 30}deg"
    style.scale="{60 + gale.speed * 2 / 3}%"
  >
    <Icon name={icons.arrow_right}/>
  </span>
}
