// The strip above the diagram, from which an example or a challenge is chosen.
import icons { Icon }
import widgets/tabs
import ./bench
import ./challenges { Challenge }
import ./examples { Example, moral }
import ./playback
import ./quest { Quest }
import ./room { Room, Wording }

table Mode   | title: Str {
  explore    | "Explore"
  challenges | "Challenges"
}

live mode = if bench.challenge is none { Mode.explore } else { Mode.challenges }

fn switch_to(wanted: Mode) {
  if wanted == @mode { return }
  match wanted {
    :explore => {
      bench.leave_challenges()
      playback.pause()
    }
    :challenges => quest.open(quest.first_unsolved() else :upset)
  }
}

fn open_example(example: Example) {
  bench.open_example(example)
  playback.introduce()
}

pub view Lessons() {
  <div class="lessons">
    <tabs.Tabs
      id="modes"
      aria-label="Mode"
      items={Mode.all}
      selected={@mode}
      on.select={switch_to(value)}
    >
      view label(tab) { {tab.title} }
    </tabs.Tabs>
    <tabs.Panel id="modes" class="lesson">
      if bench.challenge is some(challenge) {
        <Challenges current={challenge}/>
      } else {
        <Examples/>
      }
    </tabs.Panel>
  </div>
}

const changed = "Before your changes: "
const morals = Example.all.map(example => Wording { plain: "{changed}{moral(example)}" })

view Examples() {
  <div class="choices">
    for example in Example.all {
      <button
        aria-pressed={bench.experiment == example.experiment()}
        on.click={open_example(example)}
      >
        {example.title}
      </button>
    }
  </div>
  <Room class="moral" wordings={morals}>
    if bench.origin is :example(example) {
      if bench.experiment != example.experiment() {
        <span class="muted">{changed}</span>
      }
      {moral(example)}
    } else {
      kind = if bench.procedure.is_plain() { "landscape" } else { "experiment" }
      "This is a custom {kind}. Change it as you like, or choose an example."
    }
  </Room>
}

view Challenges(current: Challenge) {
  <div class="choices challenges">
    for challenge in Challenge.all {
      <button aria-pressed={challenge == current} on.click={quest.open(challenge)}>
        if quest.is_solved(challenge) {
          <Icon name={icons.check}/>
          <span class="sr-only">"Solved: "</span>
        }
        {challenge.title}
      </button>
    }
  </div>
  <div class="brief"><Quest challenge={current} key={current}/></div>
}
