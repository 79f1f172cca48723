import ./helpers { all_sorts_of_experiments, staged, timed }
import ./kinetics { setup_of }
import ./plain_chemistry { plain_stages }

fn leaders(chosen: Experiment) -> Text {
  spells(Run(chosen)).map(spell => spell.product?.letter else "Tie").join(" ")
}

test "the spells say who's ahead in a plain model, at every time in every stage" {
  set_time_limit(120s)
  for chosen in all_sorts_of_experiments(2000) {
    run = Run(chosen)
    all = spells(run)
    expect all.all(spell => spell.seconds < run.seconds_in(spell.stage))
    for stage, plain in plain_stages(chosen) {
      for (seconds, [a, _, b]) in plain.samples {
        spell =
          all.last_where(it => it.stage < stage or (it.stage == stage and it.seconds <= seconds))
        match spell?.product {
          some(:a) => expect a > b
          some(:b) => expect b > a
          none => expect min(a, b) > 0.9989 * max(a, b)
        }
      }
    }
  }
}

test "nobody is overtaken in a plain model before the overtaking that's found" {
  set_time_limit(120s)
  for chosen in all_sorts_of_experiments(2000) {
    run = Run(chosen)
    found = overtaking(run) else Overtaking { by: :a, stage: 4, seconds: 0.0 }
    var has_a_led = false, has_b_led = false
    for stage, plain in plain_stages(chosen) {
      for (seconds, [a, _, b]) in plain.samples {
        if stage > found.stage or (stage == found.stage and seconds > found.seconds) { break }
        if b < 0.9989 * a { has_a_led = true }
        if a < 0.9989 * b { has_b_led = true }
      }
    }

    expect not (has_a_led and has_b_led)
    then = run.courses.get(found.stage)?.yields_at(found.seconds) else continue
    expect (then.a / then.b).is_near(1.0, 1e-8)
    expect not (if found.by == :a { has_a_led } else { has_b_led })
  }
}

test "a late catalyst can change the lead twice in one stage" {
  setup = setup_of((-30, 75, 0, 85, -20)).moved(:catalyst(:b), 55)
  late = staged(setup, [timed(25, 400, :ms, has_catalysts: false)])
  expect leaders(late) == "A B A"
  expect overtaking(Run(late)) is some(first)
    and first.by == :b
    and first.stage == 1
    and first.seconds.is_near(150e-6, 5e-6)
}

// B passes A after 619.2 minutes.
test "a break while the products are all but level doesn't move the overtaking" {
  setup = setup_of((-20, 65, 0, 80, -30))
  whole = overtaking(Run(staged(setup, []))) else panic("B overtakes A")
  for minutes in 617..=621 {
    broken =
      overtaking(Run(staged(setup, [timed(25, minutes, :minutes)]))) else panic("it still does")
    expect (F64(broken.stage * minutes * 60) + broken.seconds).is_near(whole.seconds, 1e-3)
  }
}

// Heat empties both valleys into R, and A's empties first.
test "a product can take the lead out of a settled tie" {
  warmed = staged(setup_of((-5, 60, 0, 70, -5), celsius: 200), [
    timed(25, 1, :years), timed(25, 1, :years),
  ])
  expect leaders(warmed) == "A Tie B Tie"
  expect overtaking(Run(warmed)) == Overtaking { by: :b, stage: 2, seconds: 0.0 }
}

test "nobody is overtaken when a tie from the start is broken" {
  setup = setup_of((-30, 70, 0, 70, -20)).moved(:catalyst(:a), 60)
  late = staged(setup, [timed(25, 1, :ms, has_catalysts: false)])
  expect leaders(late) == "Tie A" and overtaking(Run(late)) is none
}
