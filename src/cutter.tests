// The proofs let off the steps that a cutter forgets, so these check that they didn't matter.
import random
import ./geometry { Point }
import ./leg { Crossing, Leg }
import ./samples { report_at }

// One run, with a fix each second.
fn run_through(places: [(F64, F64)]) -> List<Fix> {
  List.filled_by(places.size, i => Fix {
    report: report_at(F64(i), places[i].0, places[i].1),
    link: if i == 0 { :start } else { :step },
  })
}

fn legs_in(events: [Event]) -> List<Leg> {
  events.filter_map(event => {
    :drives(Piece { fixes, heading, entry }) = event else return none
    Leg { machine: 0, fixes, heading, entry }
  })
}

// With a whole shift at once, there's no time to forget anything.
fn cut_whole(fixes: [Fix]) -> List<Leg> {
  var cutter = Cutter()
  legs_in(cutter.end_shift(fixes))
}

fn cut_in_batches(fixes: [Fix], size: Int) -> List<Leg> {
  var cutter = Cutter(), events = List<Event>()
  for batch in fixes.chunks(size) { events.append(cutter.add(batch)) }
  legs_in(events + cutter.end_shift([]))
}

fn crossings(legs: [Leg], point: Point) -> List<Crossing> {
  legs.filter_map(leg => leg.crossing(point))
}

type BatchSize = Int where 1 <= it <= 100

test "forgetting a standing fix's noise changes no leg's ends and no crossing" (
  size: BatchSize,
  seed: u64,
) {
  // The roller drives, creeps and reverses between stops, in which its fixes are up to 20 cm apart.
  var dice = random.new(seed), places = List<(F64, F64)>(), x = 0.0
  for _ in 0..12 {
    step = [0.05, -0.05, 0.3, -0.3][dice.below(4)]
    for _ in 0..dice.between(1, 12) {
      x += step
      places.push((x, 0.0))
    }

    for _ in 0..dice.below(150) { places.push((x + 0.14 * dice.float(), 0.14 * dice.float())) }
  }

  fixes = run_through(places)
  (whole, batched) = (cut_whole(fixes), cut_in_batches(fixes, size))
  expect batched.map(leg => (leg.fixes[0].report, leg.last_report()))
    == whole.map(leg => (leg.fixes[0].report, leg.last_report()))

  for (east, _) in dice.sample(places, min(places.size, 100)) {
    point = Point.from_meters(east + 0.1 * dice.normal(), 0.6 * dice.normal())
    expect crossings(batched, point) == crossings(whole, point)
  }
}

test "a standing fix that swings by half a meter makes fewer legs, once it has been forgotten" {
  swings = List.filled_by(100, i => (1.1, if i % 2 == 0 { 0.35 } else { -0.35 }))
  fixes = run_through([(0.0, 0.0), (1.0, 0.0)] + swings)
  expect cut_whole(fixes).size == 101 and cut_in_batches(fixes, 60).size < 50
}
