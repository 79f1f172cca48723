// A change that someone has made with one control, and the words that say what it did.
import ./experiment { Experiment }
import ./kinetics { Setup }
import ./landscape { Handle, Product, highest_energy, lowest_energy }
import ./story { advantage }
import ./verdict { ending }

pub type Control = handle(Handle) | temperature(stage: Int)

// One drag, or one run of key presses on the same control.
pub data Adjustment {
  control: Control,
  before: Experiment,
  // How much higher the handle is being pulled than it can go. It's negative for lower.
  overshoot: Int = 0,
}

pub fn Adjustment.describe(self, after: Setup) -> Text {
  before = @before.last_setup()
  :handle(handle) = @control else return temperature_change(before, after)
  if @overshoot != 0 { return why_it_stopped(handle, @overshoot > 0, after) }
  if after == before { return introduce(handle) }
  match handle {
    :valley(:reactant) => reactant_change(before, after)
    :valley(:a) => product_change(:a, before, after)
    :valley(:b) => product_change(:b, before, after)
    :hill(product) | :catalyst(product) => pass_change(product, before, after)
  }
}

table introduce(handle: Handle) -> Text {
  :valley(:reactant) => "This valley is the reactant. Every molecule starts here."
  :valley(_)         => "This valley is a product. The deeper it is, the more stable the product."
  :hill(_)           => "This hill is a transition state. Molecules have to climb it, coming or going."
  :catalyst(_)       => "Pull this down to add a catalyst, which opens a lower way over the hill."
}

fn why_it_stopped(handle: Handle, is_pulled_up: Bool, setup: Setup) -> Text {
  edge = if is_pulled_up { highest_energy } else { lowest_energy }
  match handle {
    :catalyst(_) if is_pulled_up => "A catalyst can lower a hill, but it can't raise one."
    _ if setup.landscape.height(handle) == edge => "That's as far as this diagram goes."
    :valley(_) => "A valley can't rise above the way over a hill beside it. Raise that first."
    else =>
      "A hill can't drop below a valley beside it, since it's the top of the path between them."
  }
}

fn pass_change(product: Product, before: Setup, after: Setup) -> Text {
  rise = after.landscape.hill(product).pass - before.landscape.hill(product).pass
  if rise == 0 {
    return "Molecules take the catalyst's way over, which hasn't moved, so nothing changes."
  }

  "The way over hill {product.letter} is {shift(rise)}, so forward and backward are both "
    + "{speedup(after, -rise)}. The equilibrium hasn't moved."
}

fn product_change(product: Product, before: Setup, after: Setup) -> Text {
  substance = product.substance
  rise = after.landscape.valleys.energy(substance) - before.landscape.valleys.energy(substance)
  (was, now) = (ending(before).mixture.percent(substance), ending(after).mixture.percent(substance))
  share = if was == now { "is still {now}" } else { "went from {was} to {now}" }
  "Valley {product.letter} is {shift(rise)}. {product.letter} forms no faster or slower, but going back is "
    + "{speedup(after, rise)}. Its share at equilibrium {share}."
}

fn reactant_change(before: Setup, after: Setup) -> Text {
  rise = after.landscape.valleys.reactant - before.landscape.valleys.reactant
  "Valley R is {shift(rise)}, so both products form {speedup(after, rise)}. "
    + "The ratio of A to B at equilibrium hasn't moved."
}

fn temperature_change(before: Setup, after: Setup) -> Text {
  rise = after.celsius - before.celsius
  if rise == 0 {
    return "The warmer it is, the more molecules have the energy to climb a hill."
  }

  if rise > 0 {
    "It's {rise} °C warmer. Every step is faster, the highest climb most of all, and depth counts for less at equilibrium."
  } else {
    "It's {-rise} °C colder. Every step is slower, the highest climb most of all, and depth counts for more at equilibrium."
  }
}

fn shift(rise: Int) -> Text {
  "{rise.abs()} kJ/mol {if rise > 0 { "higher" } else { "lower" }}"
}

// What taking this many kJ/mol off a climb does to its rate.
fn speedup(setup: Setup, drop: Int) -> Text {
  "{advantage(setup, drop.abs())} times {if drop > 0 { "faster" } else { "slower" }}"
}
