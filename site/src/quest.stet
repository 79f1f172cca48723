// The challenge that's open, and the record of those that have been solved.
import icons { Icon }
import json { Json }
import storage
import ./bench
import ./challenges { Challenge, answer_to_doubt, brief, lesson }
import ./playback
import ./room { Room, Wording }

// Challenges are saved by name, so that one can be retired without losing the rest.
data Progress { solved: List<Text> = [] }
Progress is Json

live progress = storage.slot("reaction-energy-hills", Progress {})

pub fn is_solved(challenge: Challenge) -> Bool { @progress.value.solved.has(challenge.saved_name) }

fn record_solved(challenge: Challenge) {
  name: Text = challenge.saved_name
  @progress.change(it => if not it.solved.has(name) { it.solved.push(copy name) })
}

pub fn first_unsolved() -> Challenge? {
  Challenge.all.first_where(challenge => not is_solved(challenge))
}

pub fn open(challenge: Challenge) {
  bench.open_challenge(challenge)
  playback.stop_at(challenge.goal().instant())
}

const solved = "Solved! "
const warning = "Watch out: one of these challenges is impossible."

pub view Quest(challenge: Challenge) {
  var has_doubted = false

  live is_done = if challenge.is_possible() {
    challenge.goal().is_met(bench.setup)
  } else {
    @has_doubted
  }

  live replies = [
    Wording { bold: solved, plain: lesson(challenge) },
    Wording { plain: answer_to_doubt(challenge) },
    Wording { plain: warning },
  ]

  // Only the place where a drag ends counts.
  task record {
    run while @is_done and bench.is_at_rest

    record_solved(challenge)
  }

  <div class="quest" class.done={@is_done}>
    <Icon name={if @is_done { icons.party_popper } else { icons.target }}/>
    <div role="status">
      <p class="brief">
        <b>"{brief(challenge)} "</b>
        <span class="standing">{challenge.goal().standing(bench.setup)}</span>
      </p>
      <Room class="reply" wordings={@replies}>
        if @is_done {
          <b>{solved}</b>
          {lesson(challenge)}
        } else if @has_doubted {
          {answer_to_doubt(challenge)}
        } else {
          <span class="muted">{warning}</span>
        }
      </Room>
    </div>
    <div class="next">
      if not @is_done {
        <button on.click={@has_doubted = true}>"It can't be done"</button>
      } else if first_unsolved() is some(next) {
        <button class="primary" on.click={open(next)}>"Next challenge"</button>
      } else {
        <span class="badge success">"All {Challenge.all.size} solved"</span>
      }
    </div>
  </div>
}
