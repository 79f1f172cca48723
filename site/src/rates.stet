// The four rates, as arrows under the hills and as a table.
import fields
import extra/data_table
import ./bench
import ./figures { duration, two_figures }
import ./kinetics { Direction, Setup, Step }
import ./landscape { Product }
import ./terrain

fn title(step: Step) -> Text { "{step.from().letter} → {step.to().letter}" }

// The pair of arrows under a hill. Each has the color of the substance that it makes.
pub view Arrows(product: Product) {
  <div class="arrows" aria-hidden="true" style.left="{terrain.x_of(:hill(product))}%">
    for direction in Direction.all {
      step = Step { product, direction }
      rate = "{two_figures(bench.setup.rate(step))}/s"
      <span class="of-{step.to().name}">
        if Int(step.to()) < Int(step.from()) { "← {rate}" } else { "{rate} →" }
      </span>
    }
  </div>
}

data Row { step: Text, climb: Int, rate: F64, half_life: F64 }
Row is fields.Fields

fn rows(setup: Setup) -> List<Row> {
  steps =
    Product.all.flat_map(product => Direction.all.map(direction => Step { product, direction }))
  steps.map(step => {
    rate = setup.rate(step)
    Row { step: title(step), climb: setup.barrier(step), rate, half_life: 2.0.ln() / rate }
  })
}

pub view Rates() {
  live columns = [
    data_table.column("step", "Step"),
    data_table.column("climb", "Climb"),
    data_table.column("rate", "Rate constant"),
    data_table.column("half_life", "Half-life"),
  ]
  live table = data_table.table(rows(bench.setup), row => row.step, @columns)

  <div class="details">
    <section class="panel">
      <h2>"From heights to rates{bench.procedure.in_stage(bench.shown_stage)}"</h2>
      <data_table.Table table={@table} label="The rate of each step" cards={false}>
        view cell(row, field) {
          match field {
            "step" => <b>{row.step}</b>
            "climb" => "{row.climb} kJ/mol"
            "rate" => "{two_figures(row.rate)}/s"
            else => "{duration(row.half_life)}"
          }
        }
      </data_table.Table>
      <p class="muted">
        "A half-life is how long half of a valley would take to leave by that step alone."
      </p>
    </section>
    <Method/>
  </div>
}

view Method() {
  <section class="panel">
    <h2>"Fast isn't the same as favorable"</h2>
    <p>
      <b>"How fast "</b>
      "depends on the climb ΔG‡ from a valley to the top of a hill, by the Eyring equation: "
      <span class="formula">"k = (k"<sub>"B"</sub>"T / h) e"<sup>"−ΔG‡ / RT"</sup></span>
    </p>
    <p>
      <b>"How far "</b>
      "depends on the forward rate divided by the backward one. Both climbs end at the same top, "
      "so it cancels, and leaves just the difference ΔG between the valleys: "
      <span class="formula">"K = e"<sup>"−ΔG / RT"</sup></span>
    </p>
    <p class="muted">
      "In this model every step is first order, and the heights stay the same at every temperature. "
      "A real catalyst opens a new path, often of several steps, which is drawn here as one lower hill."
    </p>
  </section>
}
