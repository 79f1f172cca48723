// Reaction Energy Hills: the frame of the page.
import site
import ./bench
import ./chart { Chart }
import ./coach { Coach }
import ./diagram { Diagram }
import ./flask { Flask, Transport }
import ./lessons { Lessons }
import ./playback
import ./rates { Rates }
import ./results { Headline, Results }
import ./thermostat { Thermostat }

const config = site.Config { base: "./" }

task open { playback.introduce() }

view Page() {
  <main on.keydown.escape={bench.cancel_drag()}>
    <header>
      <hgroup>
        <h1>"Reaction Energy Hills"</h1>
        <p>"Hills decide how fast. Valleys decide how far."</p>
      </hgroup>
    </header>
    <Lessons/>
    <div class="workspace">
      <section class="panel" aria-label="The landscape">
        <Diagram/>
        <Coach/>
        <Thermostat/>
      </section>
      <section class="panel" aria-label="The race">
        <Headline/>
        <Chart/>
        <Transport/>
        <Flask/>
      </section>
    </div>
    <Results/>
    <Rates/>
  </main>
}
