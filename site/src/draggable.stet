// The one way in which a view follows a pointer. Whatever can be dragged goes in a Draggable.
import browser

// Reports each pointer that takes hold, and then whether it lets go or is interrupted.
pub helper pointer_follower(on.grab: PointerEvent, on.let_go: Int, on.lose: Int) {
  // This is so from when a pointer takes hold until any lets go.
  pub var is_held = false

  pub fn press(event: PointerEvent) {
    if event.button != 0 { return }
    @is_held = true
    on.grab(event)
  }

  pub fn release(pointer: Int) {
    stop_following()
    on.let_go(pointer)
  }

  pub fn cancel(pointer: Int) {
    stop_following()
    on.lose(pointer)
  }

  pub fn stop_following() { @is_held = false }
}

// Moves are left to the caller. An element that listens for them captures the pointer, which would
// take it from a slider of the browser's own.
pub view Draggable(follower: pointer_follower, children: view(), ...div) {
  <div
    data-draggable=""
    on.pointerdown={follower.press(event)}
    on.pointerup={follower.release(event.id)}
    on.lostpointercapture={follower.release(event.id)}
    on.pointercancel={follower.cancel(event.id)}
    ...
  >
    children()
  </div>
}

// A mouse leaves a field before it takes hold of anything. A finger has to be made to, or what's
// typed would be left waiting, or would arrive once the drag has begun, and end it.
pub fn leave_before_any_drag(field: HTMLElement) {
  document.on_pointerdown(
    event => if event.target?.as<Element>()?.closest("[data-draggable]") is not none {
      field.blur()
    },
    capture: true,
  )
}
