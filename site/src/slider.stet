// The browser's own slider, which also reports each pointer that takes hold of it.
import ./draggable { Draggable, pointer_follower }

pub view Slider(
  position: Int,
  on.grab: Int,
  on.let_go: Int,
  on.lose: Int,
  on.slide: Int,
  ...input,
) {
  var is_touched = false

  live follower = pointer_follower(
    on.grab: on.grab(value.id),
    on.let_go: on.let_go(value),
    on.lose: on.lose(value),
  )

  // Once the browser has taken a touch to scroll with, it sends no more pointer events, and yet may
  // go on moving the slider. Nothing could take that back, so it's turned down.
  <Draggable follower={@follower} class="around">
    <input
      type="range"
      ...
      value={position}
      on.touchstart={@is_touched = true}
      on.touchmove={@is_touched = true}
      on.touchend={@is_touched = false}
      on.touchcancel={@is_touched = false}
      on.input={if @follower.is_held or not @is_touched { on.slide(value) }}
    />
  </Draggable>
}
