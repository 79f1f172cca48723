// The pointers that are down together, and what an interruption has to put back. A touch lasts from
// when the first lands until the last lifts.
must not panic

pub type Touch<T> { pointers: List<Int> = [], pub readonly before: T? = none }
  claim (@before is none) == @pointers.is_empty()

pub fn Touch.new<T>() -> Touch<T> { Touch<T> {} }

pub fn Touch.has(self, pointer: Int) -> Bool { @pointers.has(pointer) }

pub fn Touch.is_under_way(self) -> Bool { @before is not none }

spec fn Touch.has_another(self, pointer: Int) -> Bool {
  any other in @pointers { other != pointer }
}

pub fn Touch.land(edit self, pointer: Int, take now: T) {
  claim every other: Int { @has(other) == (other == pointer or old @has(other)) }
  claim if old @has_another(pointer) {
    identical(@before, old @before)
  } else {
    identical(@before, some(old now))
  }

  // A pointer that lands twice must have lifted unheard.
  @lift(pointer)
  if @before is none { @before = now }
  @pointers.push(pointer)
}

pub fn Touch.lift(edit self, pointer: Int) {
  claim every other: Int { @has(other) == (other != pointer and old @has(other)) }
  claim if old @has_another(pointer) { identical(@before, old @before) } else { @before is none }

  @pointers.retain(other => other != pointer)
  if @pointers.is_empty() { @before = none }
}

// Losing one pointer ends the whole touch. Returns what to put back, if that pointer was in it.
pub fn Touch.lose(edit self, pointer: Int) -> T? {
  claim if old @has(pointer) {
    identical(result, old @before) and not @is_under_way()
  } else {
    result is none and identical(self, old self)
  }

  if not @has(pointer) { return none }
  @pointers.clear()
  @before.take()
}
