// Draws the dots, heaped in the valleys and hopping between them.
import ./bench
import ./landscape { Substance }
import ./mixture { Shares }
import ./playback
import ./swarm { Hop, Swarm, dot_count, lane_count, ticks_per_hop }
import ./terrain { Point }

const tick_ms = 8.0

var dots = Swarm()

live wanted = Shares(playback.yields, dot_count)

live start = bench.procedure.start

// A flask that's filled afresh hasn't reacted, so no dot hops to get there.
task refill {
  restart on @start

  @dots = Swarm.at_rest(@wanted)
}

task follow_amounts {
  run while not @dots.shows(@wanted)

  var ticked_until = await Window.next_frame()
  loop {
    now = await Window.next_frame()
    if playback.prefers_stillness() {
      @dots = Swarm.at_rest(@wanted)
      return
    }

    // A hidden tab gets no frames, so a long gap counts as a short one.
    ticked_until = max(ticked_until, now - 250.0)
    while ticked_until + tick_ms <= now {
      @dots.tick(@wanted)
      ticked_until += tick_ms
    }
  }
}

// The places in a heap, in the order that they fill. A dot is 1 wide, and the floor is at 0.
const heap: List<Point> = heap_places()

fn heap_places() -> List<Point> {
  var places = List<Point>()
  for row in 0..10 {
    for column in -8..=8 {
      places.push(Point { x: F64(column) + F64(row % 2) / 2.0, y: -0.5 - 0.87 * F64(row) })
    }
  }

  places.sort_by(place => (place.x * place.x / 7.0 - place.y).ordered_bits())
  places.truncate(dot_count)
  places
}

pub view Molecules() {
  for substance in Substance.all {
    <Heap substance={substance} count={@dots.pile(substance)}/>
  }
  for i, hop in @dots.hops key i { <Hopper hop={hop}/> }
}

view Heap(substance: Substance, count: Int) {
  live floor = terrain.place(bench.setup.landscape, :valley(substance))

  <svg
    class="heap of-{substance.name}"
    viewBox="-9 -10 18 10"
    aria-hidden="true"
    style.left="{@floor.x}%"
    style.top="{@floor.y}%"
  >
    for i, place in heap[..count] key i { <circle cx={place.x} cy={place.y} r="0.45"/> }
  </svg>
}

// A dot changes color as it crosses the pass, which is where the molecule changes.
view Hopper(hop: Hop) {
  live progress = F64(hop.ticks) / F64(ticks_per_hop)
  live place = terrain.along(bench.setup.landscape, hop.step, @progress)
  live substance = if @progress < 0.5 { hop.step.from() } else { hop.step.to() }

  <span
    class="hopper of-{@substance.name}"
    style.left="{@place.x}%"
    style.top="{@place.y}%"
    style.translate="-50% {-100 - 180 * hop.lane / lane_count}%"
  ></span>
}
