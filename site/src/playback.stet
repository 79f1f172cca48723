// The moment of the run that's on show, and the playing of the run.
import ./bench
import ./mixture { Mixture }
import ./timeline { Instant }

// The whole axis takes this long to play.
const playing_ms = 9000.0

// This is a time and not a place on the axis, so "after an hour" stays so when the axis grows.
pub var instant = Instant.start
pub var is_playing = false

pub live position = bench.timeline.locate(@instant)
pub live yields = @instant.yields(bench.course)
pub live mixture = Mixture(@yields)

pub fn prefers_stillness() -> Bool { Window.matches_media("(prefers-reduced-motion: reduce)") }

pub fn stop_at(instant: Instant) {
  @is_playing = false
  @instant = instant
}

pub fn seek(position: F64) { stop_at(bench.timeline.instant_at(position)) }

pub fn toggle() {
  if not @is_playing and @position >= 1.0 { @instant = :start }
  @is_playing = not @is_playing
}

// Plays a new setup's run without being asked, unless this device is set to reduce motion.
pub fn introduce() {
  if prefers_stillness() { return stop_at(:equilibrium) }
  @instant = :start
  @is_playing = true
}

task play {
  run while @is_playing

  var last_frame = await Window.next_frame()
  while @instant != :equilibrium {
    now = await Window.next_frame()

    // A hidden tab gets no frames, so a long gap counts as a short one.
    @instant = bench.timeline.instant_at(@position + min(now - last_frame, 250.0) / playing_ms)
    last_frame = now
  }

  @is_playing = false
}
