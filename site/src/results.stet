// The headline, and the two cards that explain it.
import icons { Icon }
import ./bench
import ./landscape { Product, Substance }
import ./mixture { Mixture }
import ./race
import ./story
import ./verdict

pub view Headline() {
  <h2 class="headline" aria-live="polite">{story.headline(bench.run)}</h2>
}

pub view Results() {
  live ending = verdict.ending(bench.experiment.last_setup())
  live is_from_reactant = bench.procedure.start == :reactant

  <div class="results">
    <Result id="early" product={race.first_leader(bench.experiment)}>
      <h3>
        <Icon name={icons.zap}/>"Leads early"
        <small>
          if @is_from_reactant { "the kinetic product" } else { "by a head start" }
        </small>
      </h3>
      <p>{story.why_it_leads(bench.run)}</p>
    </Result>
    <Result id="late" product={@ending.winner}>
      <h3>
        <Icon name={icons.trophy}/>"Wins at equilibrium" <small>"the thermodynamic product"</small>
      </h3>
      <p>{story.why_it_wins(bench.run)}</p>
      <Amounts mixture={@ending.mixture} label="The equilibrium mixture"/>
    </Result>
  </div>
}

pub view Amounts(mixture: Mixture, label: Str) {
  <ul aria-label={label}>
    for substance in Substance.all {
      <li class="of-{substance.name}">"{substance.letter} {mixture.percent(substance)}"</li>
    }
  </ul>
}

view Result(id: HtmlName, product: Product?, children: view()) {
  live substance = product?.substance else :reactant

  <section id={id} class="panel of-{@substance.name}">
    <div class="medal" class.tie={product is none}>{product?.letter else "Tie"}</div>
    <div class="words">children()</div>
  </section>
}
