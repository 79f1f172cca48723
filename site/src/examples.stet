// Ready-made experiments, each with a point to make.
import ./experiment { Experiment }
import ./instant { Instant, very_end }
import ./kinetics { Setup, setup_of }

pub table Example | title: Str {
  race            | "Fast or favorable?"
  sweep           | "Winner takes all"
  uphill          | "Fast but uphill"
  stuck           | "Favorable but stuck"
  shortcut        | "A shortcut"
  butadiene       | "Butadiene + HBr"
  cold_then_warm  | "Cold, then warm"
}

pub table moral(example: Example) -> Str {
  :race           => "A has the lower hill, and B has the deeper valley. Which one you get depends on how long you wait."
  :sweep          => "A has the lower hill and the deeper valley. Fast and favorable often agree like this, but they needn't."
  :uphill         => "A forms within microseconds, but its valley is above R's, so there's never much of it."
  :stuck          => "Both products are downhill, yet R lasts for centuries, as paper does in air. Try heat, or a catalyst."
  :shortcut       => "A catalyst gets B there in milliseconds and not in days. The final mixture is just the same."
  :butadiene      => "A is the 1,2 adduct and B the 1,4, with heights fitted to the textbook yields. Warm it to 40 °C and see."
  :cold_then_warm => "Butadiene's adducts are made cold. Then that same flask is warmed, so A can climb back out and become B."
}

pub fn Example.experiment(self) -> Experiment {
  plain = Experiment.plain(@first_setup())
  if self != :cold_then_warm { return plain }
  Experiment { ..plain, procedure: plain.procedure.edited(:add).heated(1, 40) }
}

fn Example.first_setup(self) -> Setup {
  race = setup_of((-20, 65, 0, 80, -30))
  match self {
    :race => race
    :sweep => setup_of((-35, 62, 0, 68, -15))
    :uphill => setup_of((5, 45, 0, 85, -25))
    :stuck => setup_of((-42, 98, -35, 100, -50))
    :shortcut => race.moved(:catalyst(:b), 55)
    :butadiene | :cold_then_warm => setup_of((-45, 45, 0, 47, -50), celsius: -80)
  }
}

// Where the run pauses when the example is opened.
pub fn Example.pause(self) -> Instant {
  if self == :butadiene { Instant { stage: 0, elapsed: :after(3600.0) } } else { very_end }
}
