// A plain model of the controls, written from README.md. It shares no code with the Workbench or
// the Landscape, apart from the setups that the examples and challenges start with.
import random
import ./challenges { Challenge }
import ./examples { Example }
import ./kinetics { Celsius, Setup }
import ./landscape { Handle }

pub type Finger = first | second

pub type Gesture =
  | key(Handle, rise: i8)
  | grab(Handle, Finger)
  | drag(Finger, rise: i8)
  | let_go(Finger)
  | lose(Finger)
  | escape
  | touch_thermostat
  | let_go_of_thermostat
  | lose_thermostat
  | heat(Celsius)
  | undo
  | redo
  | open_example(Example)
  | open_challenge(Challenge)
  | leave_challenges

// From left to right, as the heights are.
pub const handles: List<Handle> = [
  :valley(:a), :hill(:a), :catalyst(:a), :valley(:reactant), :hill(:b), :catalyst(:b), :valley(:b),
]

pub data Version { heights: [Int; 7], celsius: Int, example: Example?, challenge: Challenge? }

pub fn version_of(setup: Setup, example: Example?, challenge: Challenge?) -> Version {
  (valleys, a, b) = (setup.landscape.valleys, setup.landscape.hill_a, setup.landscape.hill_b)
  heights: [Int; 7] = [valleys.a, a.peak, a.pass, valleys.reactant, b.peak, b.pass, valleys.b]
  Version { heights, celsius: setup.celsius, example, challenge }
}

// A handle of none stands for the thermostat.
fn Version.is_locked(self, handle: Handle?) -> Bool {
  match @challenge else return false {
    :upset => handle is not some(:valley(_))
    :rematch => handle is not some(:hill(_) | :catalyst(_))
    :sprint => handle is not some(:catalyst(_))
    :freeze | :compromise => handle is not none
    :swap => false
  }
}

pub fn Version.height(self, handle: Handle) -> Int { @heights[place_of(handle)] }

fn place_of(handle: Handle) -> Int { handles.find(handle) else panic("every handle is listed") }

pub fn keeps_the_rules(heights: [Int; 7]) -> Bool {
  [a, peak_a, pass_a, r, peak_b, pass_b, b] = heights
  heights.all(height => -50 <= height <= 100)
    and max(a, r) <= pass_a <= peak_a
    and max(b, r) <= pass_b <= peak_b
}

// Moves a handle by one at a time, until it gets there or the next step would break a rule.
fn Version.pulled(self, handle: Handle, wanted: Int) -> Version {
  place = place_of(handle)
  var heights = @heights
  while heights[place] != wanted {
    var next = heights
    step = if wanted > heights[place] { 1 } else { -1 }
    next[place] += step
    if handle is :hill(_) {
      // Its catalyst comes along if it can.
      next[place + 1] += step
      if not keeps_the_rules(next) { next[place + 1] -= step }
    }

    if not keeps_the_rules(next) { break }
    heights = next
  }

  Version { ..self, heights }
}

// Every version that Undo and Redo can reach, and which of them is on show.
data Versions { all: List<Version>, at: Int }

fn Versions.now(self) -> Version { @all[@at] }

fn Versions.followed_by(self, next: Version) -> Versions {
  if next == @now() { return self }
  Versions { all: @all[..@at + 1] + [next], at: @at + 1 }
}

// One drag, or one run of presses, which is one step from the versions as they were before it.
data Run { handle: Handle?, before: Versions, finger: Finger? = none }

pub type PlainBench {
  versions: Versions,
  run: Run? = none,
  explored: Version,
  is_thermostat_down: Bool = false,
  // Whether Escape has been pressed since it went down.
  has_escaped: Bool = false,
}

pub fn PlainBench.new() -> PlainBench {
  first = version_of(Example.race.setup(), Example.race, none)
  PlainBench { versions: Versions { all: [first], at: 0 }, explored: first }
}

pub fn PlainBench.now(self) -> Version { @versions.now() }
pub fn PlainBench.own(self) -> Version { @explored }
pub fn PlainBench.can_undo(self) -> Bool { @versions.at > 0 }
pub fn PlainBench.can_redo(self) -> Bool { @versions.at < @versions.all.size - 1 }

pub fn PlainBench.perform(edit self, gesture: Gesture) {
  match gesture {
    :key(handle, rise) => if @join(handle) is some(before) {
      @versions = before.followed_by(before.now().pulled(handle, @now().height(handle) + rise))
    }
    :heat(celsius) => if not (@is_thermostat_down and @has_escaped)
        and @join(none) is some(before) {
      @versions = before.followed_by(Version { ..before.now(), celsius })
    }
    :grab(handle, finger) => @start(handle, finger)
    :touch_thermostat => if not @now().is_locked(none) {
      @start(none, none)
      @is_thermostat_down = true
      @has_escaped = false
    }
    :let_go_of_thermostat => @is_thermostat_down = false
    :lose_thermostat => {
      if @is_heating() { @put_back() }
      @is_thermostat_down = false
    }
    :drag(finger, rise) => if @run is some(run)
        and run.finger == finger
        and run.handle is some(handle) {
      first = run.before.now()
      @versions = run.before.followed_by(first.pulled(handle, first.height(handle) + rise))
    }
    :let_go(finger) => if edit @run is some(run) and run.finger == finger { run.finger = none }
    :lose(finger) => if @run?.finger == finger { @put_back() }
    :escape => {
      if @run?.finger is not none or (@is_thermostat_down and @is_heating()) { @put_back() }
      @has_escaped = true
    }
    :undo => @travel(-1)
    :redo => @travel(1)
    :open_example(example) => @open(version_of(example.setup(), example, none))
    :open_challenge(challenge) => @open(version_of(challenge.start(), none, challenge))
    :leave_challenges => @open(copy @explored)
  }

  if @now().challenge is none { @explored = @now() }
}

fn PlainBench.is_heating(self) -> Bool { @run is some(run) and run.handle is none }

fn PlainBench.start(edit self, handle: Handle?, finger: Finger?) {
  if not @now().is_locked(handle) { @run = Run { handle, before: @versions, finger } }
}

fn PlainBench.join(edit self, handle: Handle?) -> Versions? {
  if @now().is_locked(handle) { return none }
  if not (@run is some(run) and run.handle == handle) { @start(handle, none) }
  @run?.before
}

fn PlainBench.put_back(edit self) {
  if @run.take() is some(run) { @versions = run.before }
}

fn PlainBench.travel(edit self, steps: Int) {
  @run = none
  @versions.at = (@versions.at + steps).clamp(0, @versions.all.size - 1)
}

fn PlainBench.open(edit self, next: Version) {
  @run = none
  @versions = @versions.followed_by(next)
}

// A long session. Generated lists are short, and seldom drag twice or undo far.
pub fn session(seed: Int, length: Int) -> List<Gesture> {
  var rng = random.new(seed), gestures = List<Gesture>(), handle = handles[0]
  for _ in 0..length {
    if rng.below(2) == 0 { handle = handles[rng.below(handles.size)] }
    finger = if rng.below(5) == 0 { Finger.second } else { Finger.first }
    rise = i8(rng.below(201) - 100)
    gestures.push(match rng.below(40) {
      0..=7 => :key(handle, i8([1, -1, 10, -10][rng.below(4)]))
      8..=13 => :grab(handle, finger)
      14..=21 => :drag(finger, rise)
      22 => :let_go(finger)
      23 => if rise > 0 { :let_go(finger) } else { :let_go_of_thermostat }
      24 => :lose(finger)
      25 | 26 => :escape
      27 => if finger == :first { :touch_thermostat } else { :lose_thermostat }
      28 | 29 => :heat(rng.below(281) - 80)
      30..=33 => :undo
      34..=36 => :redo
      37 => :open_example(Example.all[rng.below(Example.all.size)])
      38 => :open_challenge(Challenge.all[rng.below(Challenge.all.size)])
      else => :leave_challenges
    })
  }

  gestures
}
