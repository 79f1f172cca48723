// The list of stages, in which the procedure is edited.
import browser
import icons { Icon }
import ./bench
import ./draggable { leave_before_any_drag }
import ./figures { signed }
import ./instant { Instant }
import ./landscape { Substance }
import ./mixture { Mixture }
import ./playback
import ./procedure { Length, length_units, most_stages, read_count }
import ./results { Amounts }
import ./toolbar

fn add() {
  bench.revise(:add)
  playback.pause()

  // The button can't keep the focus once it's disabled.
  if not bench.procedure.allows(:add) { focus_on(bench.procedure.last_stage()) }
}

fn remove(stage: Int) {
  bench.revise(:remove(stage))
  focus_on(min(stage, bench.procedure.last_stage()))
}

fn focus_on(stage: Int) { Window.focus("choose-stage-{stage}") }

pub view Stages() {
  <section id="procedure" class="panel" aria-label="The procedure">
    <div class="heading">
      <h2>"The procedure"</h2>
      <div class="start" role="radiogroup" aria-label="Start as">
        "Start as"
        for start in [Substance.reactant, :a, :b] {
          <label>
            <input
              type="radio"
              name="start"
              checked={bench.procedure.start == start}
              on.change={bench.revise(:start_as(start))}
            />
            "pure {start.letter}"
          </label>
        }
      </div>
      if not bench.procedure.allows(:add) {
        <small class="muted">"{most_stages} stages at most"</small>
      }
      <button class="small" disabled={not bench.procedure.allows(:add)} on.click={add()}>
        <Icon name={icons.plus}/>"Add a stage"
      </button>
    </div>
    <ol tabindex="-1">
      for stage in 0..bench.procedure.size() { <Stage stage={stage}/> }
    </ol>
  </section>
}

view Stage(stage: Int) {
  live conditions = bench.procedure.conditions(stage)
  live end = Instant.end_of(stage, bench.procedure)
  live is_current = bench.procedure.has_several() and bench.shown_stage == stage

  <li class="stage" class.current={@is_current}>
    <div class="line">
      <button
        id="choose-stage-{stage}"
        class="small"
        class.primary={@is_current}
        aria-current={if @is_current { "step" } else { "false" }}
        on.click={playback.stop_at(@end)}
      >
        "Stage {stage + 1}"
      </button>
      <b class="celsius">"{signed(@conditions.celsius)} °C"</b>
      // The key keeps a double click from removing the next stage too.
      <button
        key={bench.procedure.size()}
        class="remove ghost icon small"
        aria-label="Remove stage {stage + 1}"
        disabled={not bench.procedure.allows(:remove(stage))}
        on.click={remove(stage)}
      >
        <Icon name={icons.trash_2}/>
      </button>
    </div>
    <div class="line">
      if bench.procedure.length(stage) is some(length) {
        <LengthFields stage={stage} length={length}/>
      } else {
        <span class="endless">"Until equilibrium"</span>
      }
      <label class="catalysts">
        <input
          type="checkbox"
          aria-label="Catalysts in stage {stage + 1}"
          checked={@conditions.has_catalysts}
          on.change={bench.revise(:set_catalysts(stage, checked))}
        />
        "Catalysts in"
      </label>
    </div>
    <div class="line outcome">
      <span class="muted">"Ends at"</span>
      <Amounts
        mixture={Mixture(@end.yields(bench.run))}
        label="The mixture at the end of stage {stage + 1}"
      />
    </div>
  </li>
}

view LengthFields(stage: Int, length: Length) {
  var is_refused = false

  task forget_refusal {
    restart on bench.procedure

    @is_refused = false
  }

  fn enter(text: Str) {
    typed = read_count(text)
    @is_refused = typed is none
    if typed is some(count) { bench.revise(:set_length(stage, Length { ..length, count })) }
  }

  <span class="length">
    <input
      inputmode="numeric"
      autocomplete="off"
      aria-label="Length of stage {stage + 1}"
      value="{length.count}"
      on.mount={leave_before_any_drag(element)}
      on.change={enter(value)}
      on.keydown={if value == "{length.count}" { toolbar.press_key_in_idle_field(event) }}
    />
    <select
      aria-label="Unit of stage {stage + 1}"
      value={length.unit}
      on.change={bench.revise(:set_length(stage, Length { ..length, unit: value }))}
    >
      for unit in length_units {
        <option value={unit.name}>{unit.word_for(length.count)}</option>
      }
    </select>
  </span>
  if @is_refused {
    <p class="refusal danger" role="alert">
      "A length has to be a whole number from 1 to 999, so this stage still lasts {length.text()}."
    </p>
  }
}
