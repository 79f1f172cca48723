// What's done to a flask: what it starts as, and the stages that it goes through. The code counts
// stages from 0, and the page from 1.
import ./figures { TimeUnit }
import ./kinetics { Celsius }
import ./landscape { Substance }

pub const most_stages = 4

pub type LengthUnit = TimeUnit where it is :ms | :seconds | :minutes | :hours | :days | :years

pub const length_units: List<LengthUnit> = TimeUnit.all.filter_map(unit => LengthUnit.of(unit))

pub type Count = Int where 1 <= it <= 999

pub fn read_count(typed: Str) -> Count? { Count.of(try typed.trim().parse_digits(10)) }

pub data Length { count: Count, unit: LengthUnit }

pub const an_hour = Length { count: 1, unit: :hours }

pub fn Length.seconds(self) -> F64 { F64(@count) * @unit.in_seconds }

pub fn Length.text(self) -> Text { "{@count} {@unit.word_for(@count)}" }

pub data Conditions { celsius: Celsius, has_catalysts: Bool = true }

pub data TimedStage { conditions: Conditions, length: Length }

// The last stage has no length, since it runs on to equilibrium.
pub data Procedure { start: Substance, timed: List<TimedStage>, last: Conditions }
  where timed.size < most_stages

// One stage from R, with the catalysts in.
pub fn Procedure.plain(celsius: Celsius) -> Procedure {
  Procedure { start: :reactant, timed: [], last: Conditions { celsius } }
}

pub fn Procedure.is_plain(self) -> Bool {
  @start == :reactant and not @has_several() and @last.has_catalysts
}

pub fn Procedure.size(self) -> Int { @timed.size + 1 }

pub fn Procedure.has_several(self) -> Bool { @timed.size > 0 }

pub fn Procedure.last_stage(self) -> Int { @timed.size }

pub fn Procedure.has(self, stage: Int) -> Bool { 0 <= stage < @size() }

pub fn Procedure.conditions(self, stage: Int) -> Conditions {
  require @has(stage)

  if stage == @last_stage() { @last } else { @timed[stage].conditions }
}

pub fn Procedure.length(self, stage: Int) -> Length? { @timed.get(stage)?.length }

// The end of a phrase, which names a stage if there are several.
pub fn Procedure.in_stage(self, stage: Int) -> Text {
  if @has_several() { " in stage {stage + 1}" } else { "" }
}

// Whether two procedures are the same up to the point where a stage begins.
pub spec fn agree_before(stage: Int, one: Procedure, other: Procedure) -> Bool {
  one.start == other.start
    and one.has(stage)
    and other.has(stage)
    and every earlier in 0..stage { one.timed[earlier] == other.timed[earlier] }
}

// Whether two procedures are the same, but for one stage's temperature.
pub spec fn differ_only_in_heat(stage: Int, one: Procedure, other: Procedure) -> Bool {
  one.start == other.start and one.size() == other.size() and every each in 0..one.size() {
    one.length(each) == other.length(each)
      and one.conditions(each).has_catalysts == other.conditions(each).has_catalysts
      and (each == stage or one.conditions(each).celsius == other.conditions(each).celsius)
  }
}

pub fn Procedure.heated(self, stage: Int, celsius: Celsius) -> Procedure {
  require @has(stage)

  claim result.conditions(stage).celsius == celsius and differ_only_in_heat(stage, self, result)
  claim agree_before(stage, self, result)

  @with_conditions(stage, Conditions { ..@conditions(stage), celsius })
}

fn Procedure.with_conditions(self, stage: Int, conditions: Conditions) -> Procedure {
  require @has(stage)

  if stage == @last_stage() { return Procedure { ..copy self, last: conditions } }
  var next = copy self
  next.timed[stage].conditions = conditions
  next
}

// A change that's made all at once, unlike a drag of the temperature.
pub type Edit =
  | start_as(Substance)
  | add
  | remove(stage: Int)
  | set_length(stage: Int, Length)
  | set_catalysts(stage: Int, are_in: Bool)

pub fn Procedure.allows(self, change: Edit) -> Bool {
  match change {
    :start_as(_) => true
    :add => @size() < most_stages
    :remove(stage) => @has(stage) and @has_several()
    :set_length(stage, _) => @length(stage) is not none
    :set_catalysts(stage, _) => @has(stage)
  }
}

pub fn Procedure.edited(self, change: Edit) -> Procedure {
  require @allows(change)

  // No edit reaches back before its stage. Adding a stage, or removing the last, also edits the
  // length of the one before.
  claim match change {
    :start_as(start) => identical(result, Procedure { ..self, start })
    :add => agree_before(@last_stage(), self, result)
    :remove(stage) => agree_before(min(stage, result.last_stage()), self, result)
    :set_length(stage, _) | :set_catalysts(stage, _) => agree_before(stage, self, result)
  }

  var next = copy self
  match change {
    :start_as(start) => next.start = start
    :add => next.timed.push(TimedStage { conditions: @last, length: an_hour })
    :remove(stage) if stage == @last_stage() => next.last = next.timed.remove(stage - 1).conditions
    :remove(stage) => _ = next.timed.remove(stage)
    :set_length(stage, length) => next.timed[stage].length = length
    :set_catalysts(stage, has_catalysts) =>
      next = @with_conditions(stage, Conditions { ..@conditions(stage), has_catalysts })
  }

  next
}
