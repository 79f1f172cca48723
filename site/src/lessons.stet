// The strip above the diagram, from which an example is chosen.
import ./bench
import ./examples { Example, moral }
import ./playback

fn open_example(example: Example) {
  bench.load(:example(example), example.setup())
  playback.introduce(until: example.pause())
}

pub view Lessons() {
  <nav class="choices" aria-label="Examples">
    for example in Example.all {
      <button aria-pressed={bench.setup == example.setup()} on.click={open_example(example)}>
        {example.title}
      </button>
    }
  </nav>
  <p class="moral">
    if bench.origin is :example(example) {
      if bench.setup != example.setup() { <span class="muted">"Before your changes: "</span> }
      {moral(example)}
    } else {
      "This landscape came from a link. Change it as you like, or choose an example."
    }
  </p>
}
