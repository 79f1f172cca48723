// The chart of amounts over time.
import ./bench
import ./landscape { Substance }
import ./playback

const back_to_front: List<Substance> = [:reactant, :a, :b]

pub view Chart() {
  var is_scrubbing = false

  <figure>
    <div
      class="plot"
      role="img"
      aria-label="The amounts of A, R and B over time"
      on.pointerdown={
        playback.begin_touch()
        @is_scrubbing = event.button == 0
        if @is_scrubbing { playback.seek(event.x / event.width) }
      }
      on.pointermove={if @is_scrubbing { playback.seek(event.x / event.width) }}
      on.pointerup={@is_scrubbing = false}
      on.lostpointercapture={@is_scrubbing = false}
      on.pointercancel={
        @is_scrubbing = false
        playback.lose_touch()
      }
    >
      <Grid/>
      <Curves/>
      <Leaders/>
      <Playhead/>
    </div>
    <figcaption>
      "Time, on a log scale."
      if bench.setup.landscape.has_catalyst() { " Dashed lines: no catalyst." }
    </figcaption>
  </figure>
}

view Playhead() {
  <div class="playhead" style.left="{100.0 * playback.position}%">
    for substance in back_to_front {
      <span
        class="of-{substance.name}"
        style.bottom="{100.0 * playback.yields.fraction(substance)}%"
      >
        {substance.letter}
      </span>
    }
  </div>
}

view Grid() {
  for percent in [0, 25, 50, 75, 100] {
    <div class="level" style.bottom="{percent}%"><span>"{percent}%"</span></div>
  }
  for tick in bench.timeline.ticks() {
    <div class="tick" style.left="{100.0 * tick.position}%"><span>{tick.label}</span></div>
  }
}

view Curves() {
  <svg viewBox="0 0 100 100" preserveAspectRatio="none">
    for substance in back_to_front {
      points = bench.timeline.curve(bench.course, substance)
      <g class="of-{substance.name}">
        if substance != :reactant {
          <polygon class="area" points="0,100 {points} 100,100"/>
          if bench.setup.landscape.has_catalyst() {
            <polyline
              class="uncatalyzed"
              points={bench.timeline.curve(bench.uncatalyzed, substance)}
            />
          }
        }
        <polyline class="curve" points={points}/>
      </g>
    }
  </svg>
}

// A band over the chart, which says which product there's more of at each time.
view Leaders() {
  live leads = bench.timeline.leads(bench.setup)

  <div class="leaders">
    for i, lead in @leads key i {
      width = (100.0 * lead.length).round_to(1)
      if lead.product is some(product) {
        <span class="of-{product.name}" style.width="{width}%">"{product.letter} ahead"</span>
      } else {
        <span class="of-reactant" style.width="{width}%">
          // A short stretch would cut the longer label down to "A".
          if @leads.size == 1 { "A and B are level" } else { "Tie" }
        </span>
      }
    }
  </div>
}
