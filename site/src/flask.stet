// The controls for time, and what's in the flask at the chosen moment.
import icons { Icon }
import ./bench
import ./landscape { Substance }
import ./playback
import ./slider { Slider }

pub view Transport() {
  // There are about 200 steps, and each stage ends on one.
  live steps = 200.ceil_div(bench.procedure.size()) * bench.procedure.size()
  live step = (playback.position * F64(@steps)).round().to_int_clamped(0, @steps)

  <div class="transport">
    <button
      class="primary icon"
      aria-label={if playback.is_playing { "Pause" } else { "Play" }}
      on.click={playback.toggle()}
    >
      <Icon name={if playback.is_playing { icons.pause } else { icons.play }}/>
    </button>
    <Slider
      aria-label="Time"
      aria-valuetext={bench.instant.label(bench.procedure)}
      min="0"
      max={@steps}
      position={@step}
      on.grab={playback.grab(value)}
      on.let_go={playback.let_go(value)}
      on.lose={playback.lose(value)}
      on.slide={playback.seek(F64(value) / F64(@steps))}
    />
  </div>
}

pub view Flask() {
  <div class="flask">
    <h3>{bench.instant.label(bench.procedure)}</h3>
    <div class="bar" aria-hidden="true">
      for substance in Substance.all {
        <span
          class="of-{substance.name}"
          style.flex-grow={playback.mixture.tenths.of(substance)}
        ></span>
      }
    </div>
    <dl>
      for substance in Substance.all {
        <div class="of-{substance.name}">
          <dt>
            "{if substance == :reactant { "Reactant" } else { "Product" }} {substance.letter}"
          </dt>
          <dd>{playback.mixture.percent(substance)}</dd>
        </div>
      }
    </dl>
  </div>
}
