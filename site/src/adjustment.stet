// A change that someone has made with one control, and the words that say what it did.
import ./experiment { Experiment, Run }
import ./figures { signed }
import ./kinetics { Setup }
import ./landscape { Handle, Landscape, Pair, Product, highest_energy, lowest_energy }
import ./mixture { Mixture }
import ./story { advantage }
import ./verdict { ending }

pub type Control = handle(Handle) | temperature(stage: Int) | swap(Pair)

// One drag, one run of key presses on the same control, or one swap.
pub data Adjustment {
  control: Control,
  before: Experiment,
  // How much higher the handle is being pulled than it can go. It's negative for lower.
  overshoot: Int = 0,
}

// Whether the control was kept from doing all that was asked of it.
pub fn Adjustment.is_stopped(self) -> Bool {
  if @control is :swap(pair) { @before.landscape.swapped(pair) is none } else { @overshoot != 0 }
}

// A handle's change is told as it's felt in the stage that's on show.
pub fn Adjustment.describe(self, after: Experiment, stage: Int) -> Text {
  handle = match @control {
    :handle(pulled) => pulled
    :temperature(heated) => return temperature_change(@before, after, heated)
    :swap(_) if @is_stopped() => return why_not_swapped(after.landscape)
    :swap(:hills) => return hills_swap(@before, after)
    :swap(:valleys) => return valleys_swap(@before, after)
  }

  if @overshoot != 0 { return why_it_stopped(handle, @overshoot > 0, after, stage) }
  if after == @before { return introduce(handle, after, stage) }
  match handle {
    :valley(:reactant) => reactant_change(@before, after, stage)
    :valley(:a) => product_change(:a, @before, after, stage)
    :valley(:b) => product_change(:b, @before, after, stage)
    :hill(product) | :catalyst(product) => pass_change(product, @before, after, stage)
  }
}

// In a flask that begins with one product, how fast the other forms depends on the way back too.
fn from_reactant(chosen: Experiment) -> Text {
  if chosen.procedure.is_plain() { "" } else { " from R" }
}

fn introduce(handle: Handle, chosen: Experiment, stage: Int) -> Text {
  match handle {
    :valley(:reactant) if chosen.procedure.start == :reactant =>
      "This valley is the reactant. Every molecule starts here."
    :valley(:reactant) => "This valley is the reactant. The only way between A and B is through it."
    :valley(_) => "This valley is a product. The deeper it is, the more stable the product."
    :hill(_) => "This hill is a transition state. Molecules have to climb it, coming or going."
    :catalyst(_) if chosen.procedure.conditions(stage).has_catalysts =>
      "Pull this down to add a catalyst, which opens a lower way over the hill."
    :catalyst(_) => "The catalysts are out{chosen.procedure.in_stage(stage)}. This sets the way over the hill for when they're in."
  }
}

fn why_it_stopped(handle: Handle, is_pulled_up: Bool, chosen: Experiment, stage: Int) -> Text {
  edge = if is_pulled_up { highest_energy } else { lowest_energy }
  height = chosen.landscape.height(handle)
  match handle {
    :catalyst(_) if is_pulled_up => "A catalyst can lower a hill, but it can't raise one."
    _ if height == edge => "That's as far as this diagram goes."
    :valley(_) if height < chosen.setup(stage).landscape.reach(handle).1 =>
      "A valley can't rise above a catalyst beside it, even one that's out. Raise that first."
    :valley(_) => "A valley can't rise above the way over a hill beside it. Raise that first."
    else =>
      "A hill can't drop below a valley beside it, since it's the top of the path between them."
  }
}

fn pass_change(product: Product, before: Experiment, after: Experiment, stage: Int) -> Text {
  (was, now, here) = (before.setup(stage), after.setup(stage), after.procedure.in_stage(stage))
  rise = now.landscape.hill(product).pass - was.landscape.hill(product).pass
  (old_start, new_start) = (Run(before).courses[stage].start, Run(after).courses[stage].start)
  if rise != 0 {
    "The way over hill {product.letter} is {shift(rise)}{here}, so forward and backward are both "
      + "{speedup(now, -rise)}. The equilibrium hasn't moved."
  } else if Mixture(new_start) != Mixture(old_start) {
    "Stage {stage + 1}'s rates are the same, but it's handed a different mixture. "
      + "The change came from earlier in the procedure."
  } else if new_start != old_start {
    "Stage {stage + 1}'s rates are the same. The mixture that it's handed from earlier in the "
      + "procedure has changed, but by too little to show."
  } else if after.procedure.conditions(stage).has_catalysts {
    "Molecules take the catalyst's way over, which hasn't moved, so nothing changes{here}."
  } else {
    "The catalysts are out, so nothing changes{here}."
  }
}

fn product_change(product: Product, before: Experiment, after: Experiment, stage: Int) -> Text {
  substance = product.substance
  rise = after.landscape.valleys.energy(substance) - before.landscape.valleys.energy(substance)
  was = ending(before.last_setup()).mixture.percent(substance)
  now = ending(after.last_setup()).mixture.percent(substance)
  share = if was == now { "is still {now}" } else { "went from {was} to {now}" }
  "Valley {product.letter} is {shift(rise)}. "
    + "{product.letter} forms{from_reactant(after)} no faster or slower, but going back is "
    + "{speedup(after.setup(stage), rise)}{after.procedure.in_stage(stage)}. Its share at equilibrium {share}."
}

fn reactant_change(before: Experiment, after: Experiment, stage: Int) -> Text {
  rise = after.landscape.valleys.reactant - before.landscape.valleys.reactant
  "Valley R is {shift(rise)}, so both products form{from_reactant(after)} "
    + "{speedup(after.setup(stage), rise)}{after.procedure.in_stage(stage)}. "
    + "The ratio of A to B at equilibrium hasn't moved."
}

fn temperature_change(before: Experiment, after: Experiment, stage: Int) -> Text {
  rise = after.setup(stage).celsius - before.setup(stage).celsius
  if rise == 0 {
    return "The warmer it is, the more molecules have the energy to climb a hill."
  }

  it_is = if after.procedure.has_several() { "Stage {stage + 1} is" } else { "It's" }
  pace = if rise > 0 { "warmer. Every step is faster" } else { "colder. Every step is slower" }
  outcome = if stage == after.procedure.last_stage() {
    "and depth counts for {if rise > 0 { "less" } else { "more" }} at equilibrium"
  } else {
    "but the equilibrium goes by the last stage"
  }

  "{it_is} {rise.abs()} °C {pace}, the highest climb most of all, {outcome}."
}

// Either swap would put the higher product's valley beside the other product's hill.
fn why_not_swapped(landscape: Landscape) -> Text {
  high = if landscape.valleys.a > landscape.valleys.b { Product.a } else { Product.b }
  is_hill_too_low = landscape.hill(high.rival()).peak < landscape.valleys.energy(high.substance)
  part = if is_hill_too_low { "hill" } else { "catalyst" }
  "Nothing was swapped, since that would put a {part} below the valley beside it. "
    + "First raise {part} {high.rival().letter}, or lower valley {high.letter}."
}

fn hills_swap(before: Experiment, after: Experiment) -> Text {
  if after == before {
    return "The two hills are already alike, so nothing has moved."
  }

  landscape = after.landscape
  catalysts = if landscape.has_catalyst() { ", and any catalyst went with its hill" } else { "" }
  "The hills are swapped{catalysts}. Hill A is now {signed(landscape.hill_a.peak)}, "
    + "and hill B is {signed(landscape.hill_b.peak)}. The equilibrium hasn't moved."
}

fn valleys_swap(before: Experiment, after: Experiment) -> Text {
  if after == before {
    return "The two valleys are already alike, so nothing has moved."
  }

  was = ending(before.last_setup()).mixture.percent(:a)
  now = ending(after.last_setup()).mixture.percent(:a)
  share = if was == now { ", by too little to show" } else { ": A went from {was} to {now}" }
  "The valleys are swapped. Neither product forms from R any faster or slower, "
    + "but the equilibrium has moved{share}."
}

fn shift(rise: Int) -> Text {
  "{rise.abs()} kJ/mol {if rise > 0 { "higher" } else { "lower" }}"
}

// What taking this many kJ/mol off a climb does to its rate.
fn speedup(setup: Setup, drop: Int) -> Text {
  "{advantage(setup, drop.abs())} times {if drop > 0 { "faster" } else { "slower" }}"
}
