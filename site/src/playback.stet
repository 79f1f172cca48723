// The moment of the run that's on show, and the playing of the run.
import ./bench
import ./mixture { Mixture }
import ./timeline { Instant }

// The whole axis takes this long to play.
const playing_ms = 9000.0

// This is a time and not a place on the axis, so "after an hour" stays so when the axis grows.
pub var instant = Instant.start

// Where the run will stop, while it's playing.
var destination: Instant? = none

// The instant and the destination from before the latest touch on a control for time.
var before_touch: (Instant, Instant?) = (:start, none)

pub live is_playing = @destination is not none
pub live position = bench.timeline.locate(@instant)
pub live yields = @instant.yields(bench.course)
pub live mixture = Mixture(@yields)

pub fn prefers_stillness() -> Bool { Window.matches_media("(prefers-reduced-motion: reduce)") }

pub fn stop_at(instant: Instant) {
  @destination = none
  @instant = instant
}

pub fn seek(position: F64) { stop_at(bench.timeline.instant_at(position)) }

// The browser only says that a touch is a scroll once it has already moved the time.
pub fn begin_touch() { @before_touch = (@instant, @destination) }

pub fn lose_touch() {
  @instant = @before_touch.0
  @destination = @before_touch.1
}

pub fn toggle() {
  if @is_playing { return stop_at(@instant) }
  if @position >= 1.0 { @instant = :start }
  @destination = :equilibrium
}

// Plays a new setup's run without being asked, unless this device is set to reduce motion.
pub fn introduce() {
  until = if bench.origin is :example(example) { example.pause() } else { Instant.equilibrium }
  if prefers_stillness() { return stop_at(until) }
  @instant = :start
  @destination = until
}

task play {
  run while @is_playing

  var last_frame = await Window.next_frame()
  loop {
    now = await Window.next_frame()
    until = @destination else return

    // A hidden tab gets no frames, so a long gap counts as a short one.
    next = @position + min(now - last_frame, 250.0) / playing_ms
    if next >= bench.timeline.locate(until) { return stop_at(until) }
    @instant = bench.timeline.instant_at(next)
    last_frame = now
  }
}
