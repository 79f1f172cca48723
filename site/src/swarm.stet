// The hundred dots on the landscape. They follow the flask's amounts by hopping over the hills, so
// they show the net flow and not every crossing.
import ./kinetics { Step }
import ./landscape { Product, Substance }
import ./mixture { Shares }

pub const dot_count = 100
pub const ticks_per_hop = 64

// A dot on its way over a hill. Its lane keeps it from hiding the dots that left just before it.
pub data Hop { step: Step, lane: Int, ticks: Int = 0 }

pub type Swarm {
  piles: [Int; 3] = [0, dot_count, 0],
  pub readonly hops: List<Hop> = [],
  next_lane: Int = 0,
}
  // No dot is ever made or lost.
  claim @piles[0] + @piles[1] + @piles[2] + @hops.size == dot_count
  claim every pile in @piles { pile >= 0 }

pub fn Swarm.new() -> Swarm { Swarm {} }

pub fn Swarm.at_rest(shares: Shares) -> Swarm {
  require shares.a + shares.reactant + shares.b == dot_count

  Swarm { piles: [shares.a, shares.reactant, shares.b] }
}

pub fn Swarm.pile(self, substance: Substance) -> Int { @piles[Int(substance)] }

pub fn Swarm.shows(self, shares: Shares) -> Bool {
  Substance.all.all(substance => @pile(substance) == shares.of(substance))
}

// Moves every hop along, and sends at most one more dot over each hill.
pub fn Swarm.tick(edit self, wanted: Shares) {
  for edit hop in @hops { hop.ticks += 1 }

  // Every hop takes as long, so the first in the list is always the next to land.
  while @hops.first() is some(hop) and hop.ticks >= ticks_per_hop {
    @piles[Int(hop.step.to())] += 1
    _ = @hops.remove(0)
  }

  for product in Product.all {
    arriving = @hops.count(hop => hop.step.to() == product.substance)
    shortfall = wanted.of(product.substance) - @pile(product.substance) - arriving
    if shortfall > 0 { @launch(Step { product, direction: :forward }) }
    if shortfall < 0 { @launch(Step { product, direction: :backward }) }
  }
}

pub const lane_count = 7

fn Swarm.launch(edit self, step: Step) {
  if @pile(step.from()) == 0 { return }
  @piles[Int(step.from())] -= 1
  @hops.push(Hop { step, lane: @next_lane })
  @next_lane = (@next_lane + 3) % lane_count
}
