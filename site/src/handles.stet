// The handles on the diagram, which can be dragged, or moved with the arrow keys.
import icons { Icon }
import page
import ./bench
import ./draggable { Draggable, pointer_follower }
import ./drags { on_handle }
import ./figures { signed }
import ./landscape { Handle }
import ./terrain

// A hill and its catalyst take their product's letter.
pub fn name(handle: Handle) -> Text {
  match handle {
    :valley(substance) => "Valley {substance.letter}"
    :hill(product) => "Hill {product.letter}"
    :catalyst(product) => "Catalyst {product.letter}"
  }
}

fn id_of(handle: Handle) -> HtmlName {
  match handle {
    :valley(substance) => "valley-{substance.name}"
    :hill(product) => "hill-{product.name}"
    :catalyst(product) => "catalyst-{product.name}"
  }
}

// This goes by the pointer's place in the window, so a drag isn't upset if the page scrolls.
fn energy_under(event: PointerEvent) -> F64 {
  box = page.rect("#diagram") else panic("handles are only drawn on the diagram")
  terrain.energy_at(100.0 * event.client_y / box.height)
}

fn press_key(handle: Handle, event: KeyEvent) {
  if event.ctrl or event.alt or event.meta { return }
  height = bench.experiment.landscape.height(handle)
  (low, high) = bench.experiment.landscape.reach(handle)
  wanted: Int = match event.key {
    "ArrowUp" | "ArrowRight" => height + 1
    "ArrowDown" | "ArrowLeft" => height - 1
    "PageUp" => height + 10
    "PageDown" => height - 10
    "Home" => low
    "End" => high
    else => return
  }

  event.prevent_default()
  bench.pull(handle, wanted)
}

// Something that moves a handle when it's dragged.
view Pullable(handle: Handle, children: view(), ...div) {
  fn take_hold(event: PointerEvent) {
    Window.focus(id_of(handle))
    bench.grab(on_handle(handle, event.id), energy_under(event))
  }

  live follower = pointer_follower(
    on.grab: take_hold(value),
    on.let_go: bench.end_drag(:lift(on_handle(handle, value))),
    on.lose: bench.end_drag(:interruption(on_handle(handle, value))),
  )

  <Draggable
    follower={@follower}
    class.locked={not bench.allows(:handle(handle))}
    class.held={bench.held == handle}
    style.left="{terrain.x_of(handle)}%"
    on.pointermove={if bench.held is not none { bench.drag(event.id, energy_under(event)) }}
    on.mousedown={event.prevent_default()}
    ...
  >
    children()
  </Draggable>
}

// The whole column of a hill or a valley, so that a mouse needn't find the handle.
pub view Column(handle: Handle) {
  <Pullable handle={handle} class="column"></Pullable>
}

// A catalyst that's out of the stage on show keeps its setting.
fn is_out(handle: Handle) -> Bool {
  bench.setup.landscape.height(handle) != bench.experiment.landscape.height(handle)
}

// What every knob has, whatever is written on it: its place, its keys, and its role as a slider.
view KnobBody(handle: Handle, children: view(), ...div) {
  live height = bench.experiment.landscape.height(handle)
  live reach = bench.experiment.landscape.reach(handle)

  <Pullable
    handle={handle}
    id={id_of(handle)}
    class="handle"
    style.top="{terrain.y_of(@height)}%"
    role="slider"
    tabindex="0"
    aria-label={name(handle)}
    aria-disabled={not bench.allows(:handle(handle))}
    aria-orientation="vertical"
    aria-valuemin={@reach.0}
    aria-valuemax={@reach.1}
    aria-valuenow={@height}
    aria-valuetext="{signed(@height)} kJ/mol{if is_out(handle) { ", out" } else { "" }}"
    on.keydown={press_key(handle, event)}
    ...
  >
    children()
  </Pullable>
}

pub view Knob(handle: Handle) {
  live height = signed(bench.experiment.landscape.height(handle))
  live is_free = bench.allows(:handle(handle))
  live grip = if @is_free { icons.chevrons_up_down } else { icons.lock }

  match handle {
    :valley(substance) => <KnobBody handle={handle} class="valley of-{substance.name}">
      <b>{substance.letter}</b>
      <span>{@height}</span>
      <Icon name={@grip}/>
    </KnobBody>
    :hill(product) => <KnobBody handle={handle} class="hill of-{product.name}">
      <span>{@height}</span>
      <Icon name={@grip}/>
    </KnobBody>
    :catalyst(product) => {
      if not @is_free { return }
      lowering = bench.experiment.landscape.hill(product).lowering()
      <KnobBody handle={handle} class="catalyst" class.in-use={lowering > 0 and not is_out(handle)}>
        <Icon name={icons.sparkles}/>
        <span>
          if is_out(handle) {
            "{@height}, out"
          } else if lowering > 0 {
            {@height}
          } else {
            "catalyst"
          }
        </span>
      </KnobBody>
    }
  }
}
