import ./helpers { timed }

const three = Procedure {
  ..Procedure.plain(25),
  timed: [timed(0, 1, :hours), timed(40, 10, :minutes)],
}

fn label_in_three(stage: Int, elapsed: Elapsed) -> Text {
  Instant { stage, elapsed }.within(three).label(three)
}

test "a moment is timed from its stage's start, and can't be past its end" {
  expect label_in_three(0, :start) == "At the start"
  expect label_in_three(1, :start) == "Stage 2, at its start"
  expect label_in_three(1, :after(30.0)) == "Stage 2, after 30 seconds"
  expect label_in_three(1, :after(3600.0)) == "Stage 2, after 10 minutes"
  expect label_in_three(0, :equilibrium) == "Stage 1, after 1 hour"
  expect label_in_three(2, :after(3600.0)) == "Stage 3, after 1 hour"
  expect label_in_three(3, :after(30.0)) == "At equilibrium"
}
