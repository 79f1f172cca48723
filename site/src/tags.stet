// Removing a stage gives new numbers to those after it, and so does undoing that. A stage keeps its
// tag, so it can be found again.
import ./procedure { most_stages }

// A tag only has to differ from the others. It isn't its stage's number, though it starts as that.
type Tag = Int where 0 <= it < most_stages

// The stages' tags, in order, and then the spare ones.
pub type Tags { order: [Tag; 4] = [0, 1, 2, 3] }
  claim every tag: Tag { @order.has(tag) }

pub fn Tags.new() -> Tags { Tags {} }

pub fn Tags.without(self, stage: Int) -> Tags {
  require 0 <= stage < most_stages

  claim every other in 0..most_stages {
    result.renumbered(other, self)
      == if other < stage { other } else if other > stage { other - 1 } else { most_stages - 1 }
  }

  [first, second, third, fourth] = @order
  match stage {
    0 => Tags { order: [second, third, fourth, first] }
    1 => Tags { order: [first, third, fourth, second] }
    2 => Tags { order: [first, second, fourth, third] }
    else => self
  }
}

// The number that a stage has now. If it's gone, that's past the last stage.
pub fn Tags.renumbered(self, stage: Int, before: Tags) -> Int {
  require 0 <= stage < most_stages

  claim if self == before { result == stage }

  @order.find(before.order[stage]) else panic("no tag is ever lost")
}
