// A line under the diagram, which says what the latest change did.
import icons { Icon }
import ./bench

pub view Coach() {
  live is_stopped = bench.adjustment?.is_stopped() else false

  <div class="coach" class.stopped={@is_stopped}>
    <Icon name={if @is_stopped { icons.hand } else { icons.lightbulb }}/>
    <p role="status">
      if bench.adjustment is some(adjustment) {
        {adjustment.describe(bench.experiment, bench.shown_stage)}
      } else if bench.challenge is not none {
        "Whatever this challenge doesn't allow is locked."
      } else {
        <b>"Drag a hill, a valley or a catalyst up or down. "</b>
        match bench.procedure.start {
          :reactant => "Every molecule starts as R, and has a hill to cross to become A or B."
          :a => "Every molecule starts as A, and has both hills to cross to become B."
          :b => "Every molecule starts as B, and has both hills to cross to become A."
        }
      }
    </p>
  </div>
}
