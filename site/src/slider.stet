// The browser's own slider, which also reports each pointer that takes hold of it.

pub view Slider(
  position: Int,
  on.grab: Int,
  on.let_go: Int,
  on.lose: Int,
  on.slide: Int,
  ...input,
) {
  var is_touched = false
  var has_pointer = false

  fn let_go(pointer: Int) {
    @has_pointer = false
    on.let_go(pointer)
  }

  // Once the browser has taken a touch to scroll with, it sends no more pointer events, and yet may
  // go on moving the slider. Nothing could take that back, so it's turned down.
  <input
    type="range"
    ...
    value={position}
    on.pointerdown={
      if event.button != 0 { return }
      @has_pointer = true
      on.grab(event.id)
    }
    on.pointerup={let_go(event.id)}
    on.lostpointercapture={let_go(event.id)}
    on.pointercancel={
      @has_pointer = false
      on.lose(event.id)
    }
    on.touchstart={@is_touched = true}
    on.touchmove={@is_touched = true}
    on.touchend={@is_touched = false}
    on.touchcancel={@is_touched = false}
    on.input={if @has_pointer or not @is_touched { on.slide(value) }}
  />
}
