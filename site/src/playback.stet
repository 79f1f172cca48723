// The playing of the run, and what's in the flask at the moment that's on show.
import ./bench
import ./instant { Instant, very_end, very_start }
import ./mixture { Mixture }
import ./touch { Touch }

// The whole axis takes this long to play.
const playing_ms = 9000.0

// Where the run will stop, while it's playing.
var destination: Instant? = none

// The pointers on the controls for time, with the instant and the destination from before them.
var touch = Touch<(Instant, Instant?)>()

pub live is_playing = @destination is not none
pub live position = bench.timeline.locate(bench.instant)
pub live yields = bench.instant.yields(bench.run)
pub live mixture = Mixture(@yields)

pub fn prefers_stillness() -> Bool { Window.matches_media("(prefers-reduced-motion: reduce)") }

pub fn stop_at(instant: Instant) {
  @destination = none
  bench.set_instant(instant)
}

pub fn pause() { @destination = none }

pub fn seek(position: F64) { stop_at(bench.timeline.instant_at(position)) }

// The browser only says that a touch is a scroll once it has already moved the time.
pub fn grab(pointer: Int) { @touch.land(pointer, (bench.instant, @destination)) }

pub fn let_go(pointer: Int) { @touch.lift(pointer) }

pub fn lose(pointer: Int) {
  (moment, until) = @touch.lose(pointer) else return
  bench.set_instant(moment)
  @destination = until
}

pub fn toggle() {
  if @is_playing { return pause() }
  if @position >= 1.0 { bench.set_instant(very_start) }
  @destination = very_end
}

// Plays a new experiment's run without being asked, unless this device is set to reduce motion.
pub fn introduce() {
  until = if bench.origin is :example(example) { example.pause() } else { very_end }
  if prefers_stillness() { return stop_at(until) }
  bench.set_instant(very_start)
  @destination = until
}

task play {
  run while @is_playing

  var last_frame = await Window.next_frame()
  loop {
    now = await Window.next_frame()
    until = (@destination else return).within(bench.procedure)

    // A hidden tab gets no frames, so a long gap counts as a short one.
    next = @position + min(now - last_frame, 250.0) / playing_ms
    if next >= bench.timeline.locate(until) { return stop_at(until) }
    bench.set_instant(bench.timeline.instant_at(next))
    last_frame = now
  }
}
