// The chart of amounts over time.
import ./bench
import ./draggable { Draggable, pointer_follower }
import ./figures { signed }
import ./landscape { Substance }
import ./markers
import ./playback

const back_to_front: List<Substance> = [:reactant, :a, :b]

fn seek_under(event: PointerEvent) { playback.seek(event.x / event.width) }

fn take_hold(event: PointerEvent) {
  playback.grab(event.id)
  seek_under(event)
}

pub view Chart() {
  live follower = pointer_follower(
    on.grab: take_hold(value),
    on.let_go: playback.let_go(value),
    on.lose: playback.lose(value),
  )

  <figure>
    <Draggable
      follower={@follower}
      class="plot"
      role="img"
      aria-label="The amounts of A, R and B over time"
      on.pointerdown={if event.button != 0 { @follower.stop_following() }}
      on.pointermove={if @follower.is_held { seek_under(event) }}
    >
      <Grid/>
      <Curves/>
      <Leaders/>
      <Playhead/>
    </Draggable>
    if bench.procedure.has_several() { <StageLabels/> }
    <figcaption>
      if bench.procedure.has_several() {
        "Time into each stage, on a log scale."
      } else {
        "Time, on a log scale."
      }
      if bench.experiment.uses_catalyst() { " Dashed lines: no catalyst." }
    </figcaption>
  </figure>
}

view Playhead() {
  <div class="playhead" style.--across="{100.0 * playback.position}%">
    for substance in Substance.all {
      place = markers.place(playback.mixture.tenths, substance)
      <span
        class="of-{substance.name}"
        style.bottom="{100.0 * playback.yields.fraction(substance)}%"
        style.--lane={place.lane}
        style.--lanes={place.lanes}
      >
        {substance.letter}
      </span>
    }
  </div>
}

view Grid() {
  for percent in [0, 25, 50, 75, 100] {
    <div class="level" style.bottom="{percent}%"><span>"{percent}%"</span></div>
  }
  for i, tick in bench.timeline.ticks() key i {
    <div class="tick" style.left="{100.0 * tick.position}%"><span>{tick.label}</span></div>
  }
  for stage in 1..bench.procedure.size() {
    <div class="join" style.left="{100.0 * F64(stage) / F64(bench.procedure.size())}%"></div>
  }
}

view StageLabels() {
  <div class="stretches">
    for stage in 0..bench.procedure.size() {
      conditions = bench.procedure.conditions(stage)
      is_out = bench.experiment.landscape.has_catalyst() and not conditions.has_catalysts
      <div>
        <b>"Stage {stage + 1} "</b>
        if bench.procedure.length(stage) is some(length) { <span>"{length.text()},"</span> " " }
        <span>
          "{signed(conditions.celsius)} °C" if is_out { "," }
        </span>
        if is_out { " " <span>"no catalyst"</span> }
      </div>
    }
  </div>
}

view Curves() {
  <svg viewBox="0 0 100 100" preserveAspectRatio="none">
    for substance in back_to_front {
      points = bench.timeline.curve(bench.run, substance)
      <g class="of-{substance.name}">
        if substance != :reactant { <polygon class="area" points="0,100 {points} 100,100"/> }
        <g id="lines-{substance.name}">
          if substance != :reactant and bench.experiment.uses_catalyst() {
            <polyline
              class="uncatalyzed"
              points={bench.timeline.curve(bench.uncatalyzed, substance)}
            />
          }
          <polyline class="curve" points={points}/>
        </g>
      </g>
    }
    // B is in front. A gets an equal share of a tie with it, and R can't take all of either's.
    <Turns substance={:a} one_in={2}/>
    <Turns substance={:reactant} one_in={3}/>
  </svg>
}

const strips = 50

// Draws a substance's lines again, in front, in some of the chart's upright strips. That doesn't
// show on a line that's alone, but lines that run together take turns.
view Turns(substance: Substance, one_in: Int) {
  <clipPath id="one-in-{one_in}">
    for strip in 0..strips by one_in {
      <rect x={100 * strip / strips} y="-5" width={100 / strips} height="110"/>
    }
  </clipPath>
  <use
    class="of-{substance.name}"
    href="#lines-{substance.name}"
    clip-path="url(#one-in-{one_in})"
  />
}

// A band over the chart, which says which product there's more of at each time.
view Leaders() {
  live leads = bench.timeline.leads(bench.run)

  <div class="leaders">
    for i, lead in @leads key i {
      width = (100.0 * lead.length).round_to(1)
      if lead.product is some(product) {
        <span class="of-{product.name}" style.width="{width}%">"{product.letter} ahead"</span>
      } else {
        <span class="of-reactant" style.width="{width}%">
          // A short stretch would cut the longer label down to "A".
          if @leads.size == 1 { "A and B are level" } else { "Tie" }
        </span>
      }
    }
  </div>
}
