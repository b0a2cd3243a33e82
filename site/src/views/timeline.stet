// The controls that choose a moment, above a chart of the missing parcels' trails.
import icons { Icon }
import ../desk
import ../viewing
import ./lanes { Lanes, Legend }
import ./words

pub view Timeline() {
  <section class="timeline panel" aria-label="Time">
    <header>
      <Transport/>
      <Headline/>
      <Legend/>
    </header>
    <div class="chart">
      <Slider/>
      <Lanes/>
    </div>
  </section>
}

view Slider() {
  first = desk.moments.first() else return

  <div class="slider">
    <small>"From {words.when(first)}"</small>
    <input
      type="range"
      aria-label="Moment"
      aria-valuetext={viewing.now.map(time => words.when(time))}
      min="0"
      max={viewing.last_step}
      value={viewing.step}
      on.input={viewing.go_to_step(value)}
    />
  </div>
}

view Transport() {
  <div class="transport">
    <button
      class="icon ghost"
      aria-label="Earlier"
      disabled={viewing.step == 0}
      on.click={viewing.go_to_step(viewing.step - 1)}
    >
      <Icon name={icons.chevron_left}/>
    </button>
    <button
      class="icon play"
      aria-label={if viewing.is_playing { "Pause" } else { "Play" }}
      on.click={viewing.play_or_pause()}
    >
      <Icon name={if viewing.is_playing { icons.pause } else { icons.play }}/>
    </button>
    <button
      class="icon ghost"
      aria-label="Later"
      disabled={viewing.step == viewing.last_step}
      on.click={viewing.go_to_step(viewing.step + 1)}
    >
      <Icon name={icons.chevron_right}/>
    </button>
  </div>
}

view Headline() {
  scan = viewing.scans_now.first() else return
  others = viewing.scans_now.size - 1

  <time class="now">{words.when(scan.time)}</time>
  <p class="headline">
    "{words.event(scan)}{words.at_place(scan)}"
    if others > 0 {
      <span class="muted">", and {others.with_noun("more scan", "more scans")}"</span>
    }
  </p>
}
