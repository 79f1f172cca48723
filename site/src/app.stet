// Reaction Energy Hills: the frame of the page.
import browser
import site
import widgets/toasts
import widgets/tooltips
import ./address
import ./bench
import ./chart { Chart }
import ./coach { Coach }
import ./diagram { Diagram }
import ./flask { Flask, Transport }
import ./lessons { Lessons }
import ./playback
import ./rates { Rates }
import ./results { Headline, Results }
import ./stages { Stages }
import ./swaps { Swaps }
import ./thermostat { Thermostat }
import ./toolbar { Toolbar }

const config = site.Config { base: "./" }

task open {
  address.open_linked_experiment()
  playback.introduce()
}

// A page that got shorter while it was scrolled to its foot would slide down the window, diagram
// and all. So it stays long enough to reach the window's bottom.
var least_height = 0.0

fn keep_length(main: HTMLElement) {
  window.on_resize(_ => @least_height = 0.0)
  window.on_scroll(_ => {
    box = main.get_bounding_client_rect()
    @least_height = min(box.height, F64(window.inner_height) - box.top)
  })
}

view Page() {
  <main
    style.min-height="{@least_height}px"
    on.mount={keep_length(element)}
    on.keydown={toolbar.press_key(event)}
  >
    <header>
      <hgroup>
        <h1>"Reaction Energy Hills"</h1>
        <p>"Hills decide how fast. Valleys decide how far."</p>
      </hgroup>
      <Toolbar/>
    </header>
    <Lessons/>
    <div class="workspace">
      <section class="panel" aria-label="The landscape">
        <Diagram/>
        if bench.challenge is none { <Swaps/> }
        <Coach/>
        <Thermostat/>
      </section>
      <section class="panel" aria-label="The race">
        <Headline/>
        <Chart/>
        <Transport/>
        <Flask/>
      </section>
    </div>
    if bench.challenge is none { <Stages/> }
    <Results/>
    <Rates/>
    <toasts.ToastList/>
    <tooltips.Tooltips/>
  </main>
}
