// The strip above the diagram, from which an example is chosen.
import ./bench
import ./examples { Example, moral }
import ./playback

fn open_example(example: Example) {
  bench.load(example)
  playback.introduce(until: example.pause())
}

pub view Lessons() {
  <nav class="choices" aria-label="Examples">
    for example in Example.all {
      <button aria-pressed={bench.setup == example.setup()} on.click={open_example(example)}>
        {example.title}
      </button>
    }
  </nav>
  <p class="moral">
    if bench.setup != bench.origin.setup() { <span class="muted">"Before your changes: "</span> }
    {moral(bench.origin)}
  </p>
}
