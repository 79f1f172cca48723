import ./mixture { Yields }

fn dots(a: Int, b: Int) -> Shares {
  Shares(Yields { a: F64(a) / 100.0, b: F64(b) / 100.0 }, dot_count)
}

test "a dot gets from A to B by way of R" {
  var swarm = Swarm.at_rest(dots(100, 0))
  swarm.tick(dots(99, 1))
  expect swarm.hops.map(hop => hop.step) == [Step { product: :a, direction: :backward }]
  for _ in 0..ticks_per_hop { swarm.tick(dots(99, 1)) }
  expect swarm.hops.map(hop => hop.step) == [Step { product: :b, direction: :forward }]
  for _ in 0..ticks_per_hop { swarm.tick(dots(99, 1)) }
  expect swarm.piles == [99, 0, 1]
}

test "the dots catch up, however often the amounts changed on the way" (
  changes: List<(u8, u8, u8)>,
) {
  var swarm = Swarm(), wanted = dots(0, 0)
  for (a, b, ticks) in changes {
    wanted = dots(a, b)
    for _ in 0..Int(ticks) { swarm.tick(wanted) }
  }

  for _ in 0..3 * ticks_per_hop + dot_count { swarm.tick(wanted) }
  expect swarm.shows(wanted) and swarm.hops.is_empty()
}
