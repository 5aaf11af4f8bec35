import random
import ./samples { report_at }

test "leaving out a leg's wandering changes none of its crossings" (seed: u64) {
  var dice = random.new(seed)
  fixes = List.filled_by(dice.between(2, 300), i => Fix {
    report: report_at(F64(i), 0.1 * dice.normal(), 0.1 * dice.normal()),
    link: :step,
  })

  ways = List.filled_by(2, _ => Vector { x: dice.between(-9, 9), y: dice.between(1, 9) })
  whole = Leg { machine: 0, fixes, heading: ways[0], entry: ways[1] }
  thinned = Leg { ..whole, fixes: without_wandering(fixes) }
  for _ in 0..200 {
    point = Point.from_meters(0.5 * dice.normal(), 0.5 * dice.normal())
    expect thinned.crossing(point) == whole.crossing(point)
  }
}
