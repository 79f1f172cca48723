import ./helpers { timed }

const quench = Procedure {
  start: :a,
  timed: [timed(-80, 2, :days), timed(40, 10, :minutes, has_catalysts: false)],
  last: Conditions { celsius: 0, has_catalysts: false },
}

test "adding a stage ends the last after an hour, and follows it with the same conditions" {
  added = quench.edited(:add)
  expect added.timed == quench.timed + [timed(0, 1, :hours, has_catalysts: false)]
  expect added.last == quench.last and not added.allows(:add)
}

test "any stage can be removed while there are several" {
  expect quench.edited(:remove(0)) == Procedure { ..quench, timed: [quench.timed[1]] }
  expect quench.edited(:remove(1)) == Procedure { ..quench, timed: [quench.timed[0]] }
  expect quench.edited(:remove(2))
    == Procedure { start: :a, timed: [quench.timed[0]], last: quench.timed[1].conditions }
  expect not quench.allows(:remove(3)) and not Procedure.plain(25).allows(:remove(0))
}

test "the last stage has no length to set" {
  expect quench.allows(:set_length(1, an_hour)) and not quench.allows(:set_length(2, an_hour))
}
