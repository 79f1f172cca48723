// A setup as a short piece of text, to keep in the page's address.
import ./kinetics { Celsius, Setup }
import ./landscape { Energy, Hill, Landscape, Valleys }

pub fn write(setup: Setup) -> Text {
  Landscape { valleys, hill_a, hill_b } = setup.landscape
  numbers: List<Int> = [
    valleys.a,
    hill_a.peak,
    hill_a.pass,
    valleys.reactant,
    hill_b.peak,
    hill_b.pass,
    valleys.b,
    setup.celsius,
  ]
  numbers.map(number => "{number}").join("_")
}

// Anyone can edit an address, so this gives none for whatever isn't a setup that keeps the rules.
pub fn read(text: Str) -> Setup? {
  [a, peak_a, pass_a, reactant, peak_b, pass_b, b, celsius] =
    text.split('_').list() else return none
  valleys = Valleys { a: try energy(a), reactant: try energy(reactant), b: try energy(b) }
  hill_a = Hill { peak: try energy(peak_a), pass: try energy(pass_a) }
  hill_b = Hill { peak: try energy(peak_b), pass: try energy(pass_b) }
  Setup {
    landscape: try Landscape.of(valleys, hill_a, hill_b),
    celsius: try Celsius.of(try celsius.to_int()),
  }
}

fn energy(text: Str) -> Energy? { Energy.of(try text.to_int()) }

pub proof fn a_link_reads_back(setup: Setup) { claim read(write(setup)) == setup }
