// Puzzles in which only some of the controls can be used. One of them can't be done.
import ./adjustment { Control }
import ./examples { Example }
import ./experiment { Experiment, Run }
import ./figures { duration }
import ./instant { Instant, very_end }
import ./kinetics { Course, Setup }
import ./landscape { Product }
import ./mixture { Mixture }
import ./story
import ./verdict { early_leader, winner }

pub type Tools = valleys | hills | catalysts | temperature | all_but_swaps | everything

pub table allows(tools: Tools, control: Control) -> Bool {
  :everything          | _                             => true
  :all_but_swaps       | :handle(_) or :temperature(_) => true
  :valleys             | :handle(:valley(_))           => true
  :hills               | :handle(:hill(_))             => true
  :hills or :catalysts | :handle(:catalyst(_))         => true
  :temperature         | :temperature(_)               => true
  _                    | _                             => false
}

// Students' browsers hold the saved names, so those can't change.
pub table Challenge | title: Str        | tools: Tools   | saved_name: Str {
  upset             | "An upset"        | :valleys       | "upset"
  rematch           | "The rematch"     | :hills         | "rematch"
  sprint            | "A sprint"        | :catalysts     | "sprint"
  freeze            | "Freeze the race" | :temperature   | "freeze"
  compromise        | "Just right"      | :temperature   | "compromise"
  trade_places      | "Trade places"    | :all_but_swaps | "swap"
}

// Outside a challenge, nothing is locked.
pub fn tools_in(open: Challenge?) -> Tools { open?.tools else :everything }

pub fn Challenge.start(self) -> Setup {
  race = Example.race.experiment().last_setup()
  if self == :freeze { Setup { ..race, celsius: 120 } } else { race }
}

pub type Goal = a_wins | b_leads_and_a_wins | yields(product: Product, percent: Int, seconds: F64)

pub fn Challenge.goal(self) -> Goal {
  match self {
    :upset | :rematch => :a_wins
    :sprint => :yields(:b, 99, 1.0)
    :freeze => :yields(:a, 99, 3600.0)
    :compromise => :yields(:b, 96, 3600.0)
    :trade_places => :b_leads_and_a_wins
  }
}

// This goes by the rounded amount, so that it always agrees with what the page shows.
pub fn Goal.is_met(self, setup: Setup) -> Bool {
  claim if self is :a_wins {
    result == (setup.landscape.valleys.a < setup.landscape.valleys.b)
  }

  does_a_win = winner(setup.landscape.valleys) == Product.a
  match self {
    :a_wins => does_a_win
    :b_leads_and_a_wins => does_a_win and early_leader(setup.landscape) == Product.b
    :yields(product, percent, seconds) =>
      mixture_after(setup, seconds).tenths.of(product.substance) >= 10 * percent
  }
}

pub fn Goal.standing(self, setup: Setup) -> Text {
  :yields(product, _, seconds) = self else return story.headline(Run(Experiment.plain(setup)))
  "There's {mixture_after(setup, seconds).percent(product.substance)} {product.letter} after {duration(seconds)}."
}

// The moment at which the goal is judged.
pub fn Goal.instant(self) -> Instant {
  if self is :yields(_, _, seconds) {
    Instant { stage: 0, elapsed: :after(seconds) }
  } else {
    very_end
  }
}

fn mixture_after(setup: Setup, seconds: F64) -> Mixture {
  Mixture(Course(setup).yields_at(seconds))
}

pub fn Challenge.is_possible(self) -> Bool { self != :rematch }

pub table brief(challenge: Challenge) -> Str {
  :upset        => "Make A win at equilibrium, using only the valleys."
  :rematch      => "Make A win at equilibrium, using only the hills and catalysts."
  :sprint       => "Have at least 99% B after one second, using only the catalysts."
  :freeze       => "Have at least 99% A after one hour, using only the temperature."
  :compromise   => "Have at least 96% B after one hour, using only the temperature."
  :trade_places => "Make B form first and A win in the end, in any way that you like."
}

// What's said to someone who thinks that it can't be done.
pub table answer_to_doubt(challenge: Challenge) -> Str {
  :upset        => "It can. Which valley is deeper?"
  :rematch      => "A lower hill speeds up the way back as much as the way forward, so no hill can change the winner."
  :sprint       => "It can. B needs a much lower way over than A has."
  :freeze       => "It can. Too warm, and A finds its way back out. Too cold, and it never forms."
  :compromise   => "It can. Too cold, and A stays trapped. Too hot, and the equilibrium has less B."
  :trade_places => "It can. The hills choose who's first, and the valleys choose who wins."
}

pub table lesson(challenge: Challenge) -> Str {
  :upset        => "The deeper valley wins, however the hills stand."
  :rematch      => answer_to_doubt(:rematch)
  :sprint       => "That's more B than equilibrium allows, so it can't last. Press Play, and it settles back to 98.3%."
  :freeze       => "That's kinetic control: warm enough to cross the low hill, and too cold to climb back."
  :compromise   => "That's thermodynamic control: warm enough to reach equilibrium, but not so hot as to spoil it."
  :trade_places => "Fast and favorable are separate choices. One is made by the hills, and the other by the valleys."
}
