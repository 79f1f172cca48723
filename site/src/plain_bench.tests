// A plain model of the controls, written from README.md. It shares no code with the Workbench, the
// Procedure or the Landscape, apart from what the examples and challenges start with.
import random
import ./challenges { Challenge }
import ./examples { Example }
import ./experiment { Experiment }
import ./kinetics { Celsius }
import ./landscape { Handle, Pair, Substance }
import ./procedure { Edit, Length, length_units }

pub type Finger = first | second

pub type Gesture =
  | key(Handle, rise: i8)
  | grab(Handle, Finger)
  | drag(Finger, rise: i8)
  | let_go(Finger)
  | lose(Finger)
  | escape
  | touch_thermostat(Finger)
  | let_go_of_thermostat(Finger)
  | lose_thermostat(Finger)
  | heat(Celsius)
  | undo
  | redo
  | open_example(Example)
  | open_challenge(Challenge)
  | leave_challenges
  | swap(Pair)
  | revise(Edit)
  | choose(stage: u8)

// From left to right, as the heights are.
pub const handles: List<Handle> = [
  :valley(:a), :hill(:a), :catalyst(:a), :valley(:reactant), :hill(:b), :catalyst(:b), :valley(:b),
]

pub data Stage { celsius: Int, has_catalysts: Bool, length: Length? }

pub data Version {
  heights: [Int; 7],
  start: Substance,
  stages: List<Stage>,
  example: Example?,
  challenge: Challenge?,
  // Each stage has an id, which no later stage is given.
  ids: List<Int> = [],
}

pub fn version_of(chosen: Experiment, example: Example?, challenge: Challenge?) -> Version {
  (valleys, a, b) = (chosen.landscape.valleys, chosen.landscape.hill_a, chosen.landscape.hill_b)
  heights: [Int; 7] = [valleys.a, a.peak, a.pass, valleys.reactant, b.peak, b.pass, valleys.b]
  plan = chosen.procedure
  var stages = plan.timed.map(it => Stage {
    celsius: it.conditions.celsius,
    has_catalysts: it.conditions.has_catalysts,
    length: it.length,
  })

  stages.push(Stage {
    celsius: plan.last.celsius,
    has_catalysts: plan.last.has_catalysts,
    length: none,
  })

  Version { heights, start: plan.start, stages, example, challenge }
}

fn Version.stage_with(self, id: Int) -> Int { @ids.find(id) else panic("that stage is gone") }

// A handle of none stands for the thermostat.
fn Version.is_locked(self, handle: Handle?) -> Bool {
  match @challenge else return false {
    :upset => handle is not some(:valley(_))
    :rematch => handle is not some(:hill(_) | :catalyst(_))
    :sprint => handle is not some(:catalyst(_))
    :freeze | :compromise => handle is not none
    :trade_places => false
  }
}

pub fn Version.height(self, handle: Handle) -> Int { @heights[place_of(handle)] }

fn place_of(handle: Handle) -> Int { handles.find(handle) else panic("every handle is listed") }

pub fn keeps_the_rules(heights: [Int; 7]) -> Bool {
  [a, peak_a, pass_a, r, peak_b, pass_b, b] = heights
  heights.all(height => -50 <= height <= 100)
    and max(a, r) <= pass_a <= peak_a
    and max(b, r) <= pass_b <= peak_b
}

// Moves a handle by one at a time, until it gets there or the next step would break a rule.
fn Version.pulled(self, handle: Handle, wanted: Int) -> Version {
  place = place_of(handle)
  var heights = @heights
  while heights[place] != wanted {
    var next = heights
    step = if wanted > heights[place] { 1 } else { -1 }
    next[place] += step
    if handle is :hill(_) {
      // Its catalyst comes along if it can.
      next[place + 1] += step
      if not keeps_the_rules(next) { next[place + 1] -= step }
    }

    if not keeps_the_rules(next) { break }
    heights = next
  }

  Version { ..self, heights }
}

fn Version.swapped(self, pair: Pair) -> Version {
  [a, peak_a, pass_a, r, peak_b, pass_b, b] = @heights
  heights: [Int; 7] = match pair {
    :hills => [a, peak_b, pass_b, r, peak_a, pass_a, b]
    :valleys => [b, peak_a, pass_a, r, peak_b, pass_b, a]
  }

  if keeps_the_rules(heights) { Version { ..self, heights } } else { self }
}

// Every version that Undo and Redo can reach, and which of them is on show.
data Versions { all: List<Version>, at: Int }

fn Versions.now(self) -> Version { @all[@at] }

fn Versions.followed_by(self, next: Version) -> Versions {
  if next == @now() { return self }
  Versions { all: @all[..@at + 1] + [next], at: @at + 1 }
}

// One drag, or one run of presses, which is one step from the versions as they were before it.
data Run { handle: Handle?, stage_id: Int, before: Versions, finger: Finger? = none }

pub type PlainBench {
  versions: Versions,
  run: Run? = none,
  // Each finger that's down, with the versions from before the first of its touch landed.
  fingers: List<(Finger, Versions)> = [],
  explored: Version,
  is_thermostat_down: Bool = false,
  // Whether Escape has been pressed since it went down.
  has_escaped: Bool = false,
  dragged_id: Int = 0,
  // A stage's id and the seconds since it began, which are infinite at equilibrium.
  moment: (Int, F64) = (0, 0.0),
  explored_moment: (Int, F64) = (0, 0.0),
  latest_id: Int = 0,
}

pub fn PlainBench.new() -> PlainBench {
  first = Version { ..version_of(Example.race.experiment(), Example.race, none), ids: [0] }
  PlainBench { versions: Versions { all: [first], at: 0 }, explored: first }
}

pub fn PlainBench.now(self) -> Version { @versions.now() }
pub fn PlainBench.own(self) -> Version { @explored }
pub fn PlainBench.can_undo(self) -> Bool { @versions.at > 0 }
pub fn PlainBench.can_redo(self) -> Bool { @versions.at < @versions.all.size - 1 }

// The stage's number, and the seconds since it began.
pub fn PlainBench.time(self) -> (Int, F64) { (@now().stage_with(@moment.0), @moment.1) }

fn PlainBench.heated_id(self) -> Int {
  if @is_thermostat_down and not @has_escaped { @dragged_id } else { @moment.0 }
}

// What the thermostat shows.
pub fn PlainBench.celsius(self) -> Int { @now().stages[@now().stage_with(@heated_id())].celsius }

pub fn PlainBench.perform(edit self, gesture: Gesture) {
  match gesture {
    :key(handle, rise) => if @join(handle) is some(before) {
      @versions = before.followed_by(before.now().pulled(handle, @now().height(handle) + rise))
      if @run?.finger is none { @fingers.clear() }
    }
    :heat(celsius) => if not (@is_thermostat_down and @has_escaped)
        and @join(none) is some(before) {
      var next = before.now()
      next.stages[before.now().stage_with(@heated_id())].celsius = celsius
      @versions = before.followed_by(next)
    }
    :grab(handle, finger) => if not @now().is_locked(handle) {
      @land(finger)
      @start(handle, finger)
    }
    :touch_thermostat(finger) => if not @now().is_locked(none) {
      @land(finger)
      @is_thermostat_down = true
      @has_escaped = false
      @dragged_id = @moment.0
      @start(none, none)
    }
    :let_go_of_thermostat(finger) => {
      @lift(finger)
      @is_thermostat_down = false
    }
    :lose_thermostat(finger) => {
      if @is_heating() { @put_back() }
      @interrupt(finger)
      @is_thermostat_down = false
    }
    :drag(finger, rise) => if @run is some(run)
        and run.finger == finger
        and run.handle is some(handle) {
      first = run.before.now()
      @versions = run.before.followed_by(first.pulled(handle, first.height(handle) + rise))
    }
    :let_go(finger) => @lift(finger)
    :lose(finger) => @interrupt(finger)
    :escape => {
      if @run?.finger is not none or (@is_thermostat_down and @is_heating()) { @put_back() }
      @has_escaped = true
    }
    :undo => @travel(-1)
    :redo => @travel(1)
    :open_example(example) => @open(version_of(example.experiment(), example, none))
    :open_challenge(challenge) =>
      @open(version_of(Experiment.plain(challenge.start()), none, challenge))
    :leave_challenges => {
      @open(copy @explored)
      @moment = @explored_moment
    }
    :swap(pair) => if @now().challenge is none { @open(@now().swapped(pair)) }
    :revise(change) => if @now().challenge is none { @revise(change) }
    :choose(stage) => @moment = (@now().ids.get(stage) else -1, F64.infinity())
  }

  now = @now()
  if not now.ids.has(@dragged_id) { @has_escaped = true }
  if not now.ids.has(@moment.0) { @moment = (now.ids[now.ids.size - 1], F64.infinity()) }
  if now.stages[@time().0].length is some(length) { @moment.1 = min(@moment.1, length.seconds()) }
  if now.challenge is none { (@explored, @explored_moment) = (now, @moment) }
}

fn PlainBench.revise(edit self, change: Edit) {
  var next = @now()
  count = next.stages.size
  match change {
    :start_as(start) => next.start = start
    :add if count < 4 => {
      next.stages.push(next.stages[count - 1])
      next.stages[count - 1].length = Length { count: 1, unit: :hours }
    }
    :remove(stage) if count > 1 and 0 <= stage < count => {
      _ = next.stages.remove(stage)
      _ = next.ids.remove(stage)
      next.stages[count - 2].length = none
    }
    :set_length(stage, length) if 0 <= stage < count - 1 => next.stages[stage].length = length
    :set_catalysts(stage, are_in) if 0 <= stage < count => next.stages[stage].has_catalysts = are_in
    else => return
  }

  @open(next)
  if change == :add { @moment = (@latest_id, F64.infinity()) }
}

fn PlainBench.land(edit self, finger: Finger) {
  @lift(finger)
  before = @fingers.first()?.1 else @versions
  @fingers.push((finger, copy before))
}

fn PlainBench.lift(edit self, finger: Finger) {
  if edit @run is some(run) and run.finger == finger { run.finger = none }
  @fingers.retain(it => it.0 != finger)
}

fn PlainBench.interrupt(edit self, finger: Finger) {
  @versions = (@fingers.first_where(it => it.0 == finger) else return).1
  @run = none
  @fingers.clear()
}

fn PlainBench.is_heating(self) -> Bool { @run is some(run) and run.handle is none }

fn PlainBench.start(edit self, handle: Handle?, finger: Finger?) {
  if not @now().is_locked(handle) {
    @run = Run { handle, stage_id: @heated_id(), before: @versions, finger }
  }
}

fn PlainBench.join(edit self, handle: Handle?) -> Versions? {
  if @now().is_locked(handle) { return none }
  is_same = @run is some(run)
    and run.handle == handle
    and (handle is not none or run.stage_id == @heated_id())
  if not is_same { @start(handle, none) }
  @run?.before
}

fn PlainBench.put_back(edit self) {
  if @run.take() is some(run) { @versions = run.before }
}

fn PlainBench.travel(edit self, steps: Int) {
  @run = none
  @fingers.clear()
  @versions.at = (@versions.at + steps).clamp(0, @versions.all.size - 1)
}

// An example's first stage takes the place of the first that was on show, and so on.
fn PlainBench.open(edit self, take next: Version) {
  if next.ids.is_empty() { next.ids = @now().ids }
  next.ids.truncate(next.stages.size)
  while next.ids.size < next.stages.size {
    @latest_id += 1
    next.ids.push(@latest_id)
  }

  @run = none
  @fingers.clear()
  @versions = @versions.followed_by(next)
}

// A long session. Generated lists are short, and seldom drag twice or undo far.
pub fn session(seed: Int, length: Int) -> List<Gesture> {
  var rng = random.new(seed), gestures = List<Gesture>(), handle = handles[0]
  for _ in 0..length {
    if rng.below(2) == 0 { handle = handles[rng.below(handles.size)] }
    finger = if rng.below(5) == 0 { Finger.second } else { Finger.first }
    rise = i8(rng.below(201) - 100)
    gestures.push(match rng.below(40) {
      0..=7 => :key(handle, i8([1, -1, 10, -10][rng.below(4)]))
      8..=13 => :grab(handle, finger)
      14..=21 => :drag(finger, rise)
      22 => :let_go(finger)
      23 => if rise > 0 { :let_go(finger) } else { :let_go_of_thermostat(finger) }
      24 => :lose(finger)
      25 | 26 => :escape
      27 => if rise > -60 { :touch_thermostat(finger) } else { :lose_thermostat(finger) }
      28 | 29 => :heat(rng.below(281) - 80)
      30..=33 => :undo
      34..=36 => :redo
      37 => :open_example(Example.all[rng.below(Example.all.size)])
      38 => :open_challenge(Challenge.all[rng.below(Challenge.all.size)])
      else => :leave_challenges
    })
  }

  gestures
}

// The same gestures, with swaps among them.
pub fn with_swaps(seed: Int, gestures: [Gesture]) -> List<Gesture> {
  var rng = random.new(seed + 2), mixed = List<Gesture>()
  for gesture in gestures {
    mixed.push(gesture)
    while rng.below(6) == 0 { mixed.push(:swap(Pair.all[rng.below(2)])) }
  }

  mixed
}

// A session in which the procedure is edited too, and the thermostat is used more.
pub fn staged_session(seed: Int, length: Int) -> List<Gesture> {
  var rng = random.new(seed + 1), gestures = List<Gesture>()
  for gesture in session(seed, length / 2) {
    stage = rng.below(4)
    gestures.push(gesture)
    gestures.push(match rng.below(20) {
      0 => :revise(:start_as(Substance.all[rng.below(3)]))
      1..=3 => :revise(:add)
      4 | 5 => :revise(:remove(stage))
      6..=8 => :revise(:set_length(stage, Length {
        count: 1 + rng.below(999),
        unit: length_units[rng.below(6)],
      }))
      9 | 10 => :revise(:set_catalysts(stage, rng.below(2) == 0))
      11..=14 => :choose(u8(stage))
      15 => if stage == 0 { :touch_thermostat(:first) } else { :leave_challenges }
      16 | 17 => :heat(rng.below(281) - 80)
      18 => :undo
      else => :redo
    })
  }

  gestures
}
