// The playing of the run, and what's in the flask at the moment that's on show.
import ./bench
import ./instant { Instant, very_end, very_start }
import ./mixture { Mixture }

// The whole axis takes this long to play.
const playing_ms = 9000.0

// Where the run will stop, while it's playing.
var destination: Instant? = none

// The instant and the destination from before the latest touch on a control for time.
var before_touch: (Instant, Instant?) = (very_start, none)

pub live is_playing = @destination is not none
pub live position = bench.timeline.locate(bench.instant)
pub live yields = bench.instant.yields(bench.run)
pub live mixture = Mixture(@yields)

pub fn prefers_stillness() -> Bool { Window.matches_media("(prefers-reduced-motion: reduce)") }

pub fn stop_at(instant: Instant) {
  @destination = none
  bench.set_instant(instant)
}

pub fn pause() { @destination = none }

pub fn seek(position: F64) { stop_at(bench.timeline.instant_at(position)) }

// The browser only says that a touch is a scroll once it has already moved the time.
pub fn begin_touch() { @before_touch = (bench.instant, @destination) }

pub fn lose_touch() {
  bench.set_instant(@before_touch.0)
  @destination = @before_touch.1
}

pub fn toggle() {
  if @is_playing { return pause() }
  if @position >= 1.0 { bench.set_instant(very_start) }
  @destination = very_end
}

// Plays a new setup's run without being asked, unless this device is set to reduce motion.
pub fn introduce() {
  until = if bench.origin is :example(example) { example.pause() } else { very_end }
  if prefers_stillness() { return stop_at(until) }
  bench.set_instant(very_start)
  @destination = until
}

task play {
  run while @is_playing

  var last_frame = await Window.next_frame()
  loop {
    now = await Window.next_frame()
    until = (@destination else return).within(bench.procedure)

    // A hidden tab gets no frames, so a long gap counts as a short one.
    next = @position + min(now - last_frame, 250.0) / playing_ms
    if next >= bench.timeline.locate(until) { return stop_at(until) }
    bench.set_instant(bench.timeline.instant_at(next))
    last_frame = now
  }
}
