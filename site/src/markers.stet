// Where the chart's three markers go. Each stays at its line's height, so those that would cover
// each other stand side by side.
import ./landscape { Substance }
import ./mixture { Shares }

// On the shortest chart, a marker is as tall as this many tenths of a percent, with its outline.
const marker_height = 110

// Markers are abreast in lanes, which are a marker wide and are counted from the left.
pub data Place { lane: Int, lanes: Int }

pub fn place(tenths: Shares, substance: Substance) -> Place {
  claim 0 <= result.lane < result.lanes

  if not is_crowded(tenths, substance) { return Place { lane: 0, lanes: 1 } }
  crowd = Substance.all.filter(other => is_crowded(tenths, other))
  Place { lane: crowd.count(other => Int(other) < Int(substance)), lanes: crowd.size }
}

fn is_crowded(tenths: Shares, substance: Substance) -> Bool {
  Substance.all.any(other => {
    other != substance and (tenths.of(other) - tenths.of(substance)).abs() < marker_height
  })
}

pub proof fn no_marker_covers_another(tenths: Shares, one: Substance, other: Substance) {
  require one != other

  spec first = place(tenths, one)
  spec second = place(tenths, other)
  claim (tenths.of(one) - tenths.of(other)).abs() >= marker_height
    or (first.lanes == second.lanes and first.lane != second.lane)
}
