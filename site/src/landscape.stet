// The energy diagram, and the ways in which it can be pulled. The reactant's valley is in the
// middle, and a hill separates it from each product's valley.
must not panic

pub const lowest_energy = -50
pub const highest_energy = 100

// A free energy in kJ/mol. It's a whole number, so that two heights that look equal are equal.
pub type Energy = Int where lowest_energy <= it <= highest_energy

// These are in the order in which they're drawn, from left to right.
pub table Substance | letter: Str {
  a                 | "A"
  reactant          | "R"
  b                 | "B"
}

pub table Product | substance: Substance | letter: Str {
  a               | :a                   | "A"
  b               | :b                   | "B"
}

pub fn Product.rival(self) -> Product {
  if self == :a { :b } else { :a }
}

pub data Valleys { a: Energy, reactant: Energy, b: Energy }

pub fn Valleys.energy(self, substance: Substance) -> Energy {
  match substance {
    :a => @a
    :reactant => @reactant
    :b => @b
  }
}

// The higher of the two valleys beside a product's hill.
fn Valleys.foot(self, product: Product) -> Energy { max(@reactant, @energy(product.substance)) }

// Molecules cross a hill at its pass, which is level with its peak until a catalyst lowers it.
pub data Hill { peak: Energy, pass: Energy }

pub fn Hill.plain(peak: Energy) -> Hill { Hill { peak, pass: peak } }

pub fn Hill.lowering(self) -> Int { @peak - @pass }

pub type Landscape {
  pub readonly valleys: Valleys,
  pub readonly hill_a: Hill,
  pub readonly hill_b: Hill,
}
  // A hill is never below either valley beside it, with or without its catalyst.
  claim @hill_a.pass >= @valleys.a and @hill_a.pass >= @valleys.reactant
  claim @hill_b.pass >= @valleys.b and @hill_b.pass >= @valleys.reactant
  claim @hill_a.peak >= @hill_a.pass and @hill_b.peak >= @hill_b.pass

// Returns none if a hill would be below a valley beside it, or a catalyst would raise a hill.
pub fn Landscape.of(valleys: Valleys, hill_a: Hill, hill_b: Hill) -> Landscape? {
  claim (result is not none)
    == (fits(valleys.a, hill_a, valleys.reactant) and fits(valleys.b, hill_b, valleys.reactant))
  claim if result is some(made) {
    made.valleys == valleys and made.hill_a == hill_a and made.hill_b == hill_b
  }

  if not (valleys.foot(:a) <= hill_a.pass <= hill_a.peak) { return none }
  if not (valleys.foot(:b) <= hill_b.pass <= hill_b.peak) { return none }
  Landscape { valleys, hill_a, hill_b }
}

spec fn fits(left: Int, hill: Hill, right: Int) -> Bool {
  left <= hill.pass and right <= hill.pass and hill.pass <= hill.peak
}

pub fn Landscape.hill(self, product: Product) -> Hill {
  if product == :a { @hill_a } else { @hill_b }
}

pub fn Landscape.has_catalyst(self) -> Bool { @hill_a.lowering() > 0 or @hill_b.lowering() > 0 }

pub fn Landscape.without_catalysts(self) -> Landscape {
  claim result.valleys == @valleys and not result.has_catalyst()

  Landscape { ..self, hill_a: Hill.plain(@hill_a.peak), hill_b: Hill.plain(@hill_b.peak) }
}

// Something that can be pulled up or down.
pub type Handle = valley(Substance) | hill(Product) | catalyst(Product)

pub fn Landscape.height(self, handle: Handle) -> Energy {
  match handle {
    :valley(substance) => @valleys.energy(substance)
    :hill(product) => @hill(product).peak
    :catalyst(product) => @hill(product).pass
  }
}

// The handles show these heights, and the ground is drawn through them.
pub proof fn no_hill_is_shown_below_a_valley(landscape: Landscape) {
  spec a = landscape.height(:valley(:a))
  spec r = landscape.height(:valley(:reactant))
  spec b = landscape.height(:valley(:b))
  claim landscape.height(:hill(:a)) >= landscape.height(:catalyst(:a)) >= max(a, r)
  claim landscape.height(:hill(:b)) >= landscape.height(:catalyst(:b)) >= max(b, r)
}

// The lowest and the highest that a handle can go.
pub fn Landscape.reach(self, handle: Handle) -> (Energy, Energy) {
  claim result.0 <= @height(handle) <= result.1

  match handle {
    :valley(:a) => (lowest_energy, @hill_a.pass)
    :valley(:b) => (lowest_energy, @hill_b.pass)
    :valley(:reactant) => (lowest_energy, min(@hill_a.pass, @hill_b.pass))
    :hill(product) => (@valleys.foot(product), highest_energy)
    :catalyst(product) => (@valleys.foot(product), @hill(product).peak)
  }
}

// A handle is never stopped short. If any landscape has it at some height, with the others where
// they are now, then it can go there.
pub proof fn a_handle_reaches_every_legal_height(now: Landscape, goal: Landscape, handle: Handle) {
  require differ_only_at(handle, now, goal)

  claim now.moved(handle, goal.height(handle)).height(handle) == goal.height(handle)
}

// Whether two landscapes are the same, but for one handle. A hill's catalyst counts as part of it.
pub spec fn differ_only_at(handle: Handle, one: Landscape, other: Landscape) -> Bool {
  (one.valleys.a == other.valleys.a or handle == :valley(:a))
    and (one.valleys.reactant == other.valleys.reactant or handle == :valley(:reactant))
    and (one.valleys.b == other.valleys.b or handle == :valley(:b))
    and (one.hill_a.peak == other.hill_a.peak or handle == :hill(:a))
    and (one.hill_b.peak == other.hill_b.peak or handle == :hill(:b))
    and (one.hill_a.pass == other.hill_a.pass or handle is :hill(:a) | :catalyst(:a))
    and (one.hill_b.pass == other.hill_b.pass or handle is :hill(:b) | :catalyst(:b))
}

// Moves a handle as near to the wanted height as it can go.
pub fn Landscape.moved(self, handle: Handle, wanted: Int) -> Landscape {
  claim result.height(handle) == wanted.clamp(@reach(handle).0, @reach(handle).1)

  // No valley moves unless it's the one that was pulled.
  claim every substance: Substance {
    handle == :valley(substance) or result.valleys.energy(substance) == @valleys.energy(substance)
  }

  // Nor does a hill, or its catalyst.
  claim every product: Product {
    handle == :hill(product) or result.hill(product).peak == @hill(product).peak
  }

  claim every product: Product {
    handle == :hill(product)
      or handle == :catalyst(product)
      or result.hill(product) == @hill(product)
  }

  (low, high) = @reach(handle)
  height: Energy = wanted.clamp(low, high)
  match handle {
    :valley(:a) => Landscape { ..self, valleys: Valleys { ..@valleys, a: height } }
    :valley(:b) => Landscape { ..self, valleys: Valleys { ..@valleys, b: height } }
    :valley(:reactant) => Landscape { ..self, valleys: Valleys { ..@valleys, reactant: height } }
    :catalyst(product) => @with_hill(product, Hill { ..@hill(product), pass: height })
    :hill(product) => {
      // The catalyst goes on lowering the hill by as much as before, while there's room for that.
      pass = max(height - @hill(product).lowering(), low)
      @with_hill(product, Hill { peak: height, pass })
    }
  }
}

fn Landscape.with_hill(self, product: Product, hill: Hill) -> Landscape {
  proved require @valleys.foot(product) <= hill.pass <= hill.peak

  if product == :a {
    Landscape { ..self, hill_a: hill }
  } else {
    Landscape { ..self, hill_b: hill }
  }
}

// Two heights that can trade places: A's and B's.
pub type Pair = hills | valleys

// Whether two landscapes are the same, but for one pair. The catalysts count as part of the hills.
pub spec fn differ_only_in_pair(pair: Pair, one: Landscape, other: Landscape) -> Bool {
  one.valleys.reactant == other.valleys.reactant and match pair {
    :hills => one.valleys == other.valleys
    :valleys => one.hill_a == other.hill_a and one.hill_b == other.hill_b
  }
}

// Returns none if a hill or its catalyst would be below a valley beside it. No height is moved to
// make room, since a second swap wouldn't move it back.
pub fn Landscape.swapped(self, pair: Pair) -> Landscape? {
  claim (result is none) == (@hill_b.pass < @valleys.a or @hill_a.pass < @valleys.b)
  claim if result is some(after) {
    differ_only_in_pair(pair, self, after) and match pair {
      :hills => after.hill_a == @hill_b and after.hill_b == @hill_a
      :valleys => after.valleys.a == @valleys.b and after.valleys.b == @valleys.a
    }
  }

  match pair {
    :hills => Landscape.of(@valleys, @hill_b, @hill_a)
    :valleys => Landscape.of(Valleys { ..@valleys, a: @valleys.b, b: @valleys.a }, @hill_a, @hill_b)
  }
}
