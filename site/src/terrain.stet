// Where the landscape is drawn. Positions are percentages of the picture's width and height, from
// its top left corner, so that the picture can take any shape.
import ./kinetics { Step }
import ./landscape { Energy, Handle, Landscape, Product, Substance, highest_energy, lowest_energy }

pub data Point { x: F64, y: F64 }

pub fn Point.text(self) -> Text { "{@x.to_fixed(2)},{@y.to_fixed(2)}" }

// The handles need room above the highest hill and below the deepest valley.
const top_margin = 12.0
const percent_per_energy = 75.0 / F64(highest_energy - lowest_energy)

pub fn y_of(energy: Int) -> F64 {
  top_margin + F64(highest_energy - energy) * percent_per_energy
}

// The picture's y grows downward.
pub proof fn higher_is_drawn_higher(low: Energy, high: Energy) {
  claim if low < high { y_of(high) < y_of(low) }
}

pub fn energy_at(y: F64) -> F64 { F64(highest_energy) - (y - top_margin) / percent_per_energy }

pub fn x_of(handle: Handle) -> F64 {
  match handle {
    :valley(:a) => 14.0
    :hill(:a) | :catalyst(:a) => 32.0
    :valley(:reactant) => 50.0
    :hill(:b) | :catalyst(:b) => 68.0
    :valley(:b) => 86.0
  }
}

pub fn place(landscape: Landscape, handle: Handle) -> Point {
  Point { x: x_of(handle), y: y_of(landscape.height(handle)) }
}

// One side of a hill, which is level at both ends.
data Slope { from: Point, to: Point }

// A valley's floor is flat for this far on each side of its middle.
const half_floor = 4.5

// The two slopes that lead over a product's pass, from one valley to the other.
fn slopes(landscape: Landscape, product: Product, from: Substance, to: Substance) -> [Slope; 2] {
  pass = place(landscape, :catalyst(product))
  (start, end) = (place(landscape, :valley(from)), place(landscape, :valley(to)))
  inward = half_floor.copysign(end.x - start.x)
  [
    Slope { from: Point { ..start, x: start.x + inward }, to: pass },
    Slope { from: pass, to: Point { ..end, x: end.x - inward } },
  ]
}

// The two inner points of the Bézier curve that draws the slope.
fn Slope.controls(self) -> (Point, Point) {
  middle = (@from.x + @to.x) / 2.0
  (Point { x: middle, y: @from.y }, Point { x: middle, y: @to.y })
}

fn Slope.point_at(self, t: F64) -> Point {
  (first, second) = @controls()
  Point {
    x: bezier(@from.x, first.x, second.x, @to.x, t),
    y: bezier(@from.y, first.y, second.y, @to.y, t),
  }
}

fn bezier(a: F64, b: F64, c: F64, d: F64, t: F64) -> F64 {
  u = 1.0 - t
  u * u * u * a + 3.0 * u * t * (u * b + t * c) + t * t * t * d
}

// A point on the ground, as progress over a hill goes from 0 to 1. The pass is at a half.
pub fn along(landscape: Landscape, step: Step, progress: F64) -> Point {
  [up, down] = slopes(landscape, step.product, step.from(), step.to())
  if progress < 0.5 { up.point_at(2.0 * progress) } else { down.point_at(2.0 * progress - 1.0) }
}

// The line of the ground from edge to edge, as an SVG path. It goes over the passes.
pub fn skyline(landscape: Landscape) -> Text {
  var path = "M0,{y_of(landscape.valleys.a)}"
  for pair in [slopes(landscape, :a, :a, :reactant), slopes(landscape, :b, :reactant, :b)] {
    path.add(" L{pair[0].from.text()}")
    for slope in pair {
      (first, second) = slope.controls()
      path.add(" C{first.text()} {second.text()} {slope.to.text()}")
    }
  }

  "{path} H100"
}

pub fn ground(landscape: Landscape) -> Text { "{skyline(landscape)} V100 H0 Z" }
