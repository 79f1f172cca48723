import ./kinetics { coldest, hottest }
import ./landscape { Handle }

test "no challenge begins solved" {
  for challenge in Challenge.all { expect not challenge.goal().is_met(challenge.start()) }
}

fn solves(challenge: Challenge, moves: [(Handle, Int)]) -> Bool {
  var setup = challenge.start()
  for (handle, height) in moves {
    expect allows(challenge.tools, :handle(handle))
    setup = setup.moved(handle, height)
  }

  challenge.goal().is_met(setup)
}

test "a tie isn't a win" {
  expect not solves(:upset, [(:valley(:a), -30)]) and solves(:upset, [(:valley(:a), -31)])
}

test "the sprint needs B's pass to be 12 below A's" {
  expect not solves(:sprint, [(:catalyst(:b), 54)]) and solves(:sprint, [(:catalyst(:b), 53)])
}

test "trading places takes both a hill and a valley" {
  expect not solves(:trade_places, [(:hill(:b), 60)])
    and not solves(:trade_places, [(:valley(:a), -40)])
  expect solves(:trade_places, [(:hill(:b), 60), (:valley(:a), -40)])
}

fn temperatures_that_solve(challenge: Challenge) -> (Int?, Int?) {
  var solving = List<Int>()
  for celsius in coldest..=hottest {
    if challenge.goal().is_met(Setup { ..challenge.start(), celsius }) { solving.push(celsius) }
  }

  (solving.first(), solving.last())
}

// These ranges come from stepping the rate equations in 80-digit arithmetic.
test "each temperature challenge has a range that's neither too cold nor too hot" {
  expect temperatures_that_solve(:freeze) == (some(-54), some(10))
  expect temperatures_that_solve(:compromise) == (some(58), some(106))
}
