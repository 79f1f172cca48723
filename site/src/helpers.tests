// Setups for the tests to share.
import ./kinetics { Setup }
import ./landscape { Energy, Hill, Landscape, Valleys }

// Every combination of the lowest, the highest and two close heights, at the extremes of heat.
pub fn extreme_setups() -> List<Setup> {
  heights: List<Energy> = [-50, 20, 21, 100]
  var setups = List<Setup>()
  for code in 0..heights.size.pow(5) {
    digits = List.filled_by(5, place => heights[code / heights.size.pow(place) % heights.size])
    valleys = Valleys { a: digits[0], reactant: digits[1], b: digits[2] }
    landscape = Landscape.of(valleys, Hill.plain(digits[3]), Hill.plain(digits[4])) else continue
    setups.push(Setup { landscape, celsius: -80 })
    setups.push(Setup { landscape, celsius: 200 })
  }

  setups
}
