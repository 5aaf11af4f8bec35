// A made-up spell of work near the origin, and a plain model of the passes that it leaves.
//
// The model is told what each machine really did, where the server has only its reports. It shares
// no code with the server. Lengths are in millimeters, and times in milliseconds.
import random { Rng }

// `reading` is a paver's layer, or a roller's degrees.
pub data Fix { time: Int, x: Int, y: Int, width: Int, reading: Int, accuracy: Int? = none }

// Each is 5 long, so that the model's arithmetic is exact.
const bearings = [(5, 0), (-5, 0), (0, 5), (4, 3), (-4, -3), (-4, 3), (3, -4)]

// A straight move between two good fixes, on one of the machine's trips. The drum is square to
// `east` and `north`, and its travel counts from `origin`.
data Move {
  from: Fix,
  to: Fix,
  east: Int,
  north: Int,
  length: Int,
  trip: Int,
  origin: Fix,
  known_at: Int,             // When the reports show that it was made.
  is_spoiled: Bool = false,  // There were bad fixes on the way.
}

pub type Machine {
  pub readonly name: Text,
  pub readonly is_paver: Bool,
  pub readonly fixes: List<Fix> = [],
  moves: List<Move> = [],
  trip: Int = 0,
  milestone: Fix? = none,  // Where it last got over 20 cm from the one before.
}

// Two pavers and two rollers, which all work at once.
pub fn crew(edit dice: Rng) -> List<Machine> {
  ["paver", "paver1", "roller0", "roller1"].map(name => {
    var machine = Machine { name, is_paver: name.starts_with("paver") }
    trips = if machine.is_paver { 3 } else { 8 }
    for _ in 0..trips { machine.make_trip(edit dice) }
    machine
  })
}

// What the machine had done by this time.
pub fn Machine.until(self, time: Int) -> Machine {
  var moves = @moves.filter(move => move.known_at <= time)

  // It isn't yet known to have set off or reversed, if it has gone under 0.5 m since.
  var first = max(moves.size - 1, 0)
  while first > 0 and moves[first].carries_on(moves[first - 1]) { first -= 1 }
  if moves[first..].sum(move => move.length) < 500 {
    // But after a leap, it's taken to creep on the same way.
    if moves[..first].last() is some(leap) and leap.leads_into(moves[first]) {
      (east, north, origin) = (leap.east, leap.north, leap.to)
      for edit move in moves[first..] { move = Move { ..move, east, north, origin, length: 0 } }
    } else {
      moves.truncate(first)
    }
  }

  Machine { ..self, fixes: @fixes.filter(fix => fix.time <= time), moves }
}

fn Move.carries_on(self, last: Move) -> Bool {
  (@from.x, @from.y, @east, @north) == (last.to.x, last.to.y, last.east, last.north)
    and @from.time - last.to.time <= 10_000
}

fn Move.leads_into(self, next: Move) -> Bool {
  @is_spoiled and @to == next.from and @east * next.east + @north * next.north > 0
}

fn pick<T: Copy>(edit dice: Rng, items: [T]) -> T { items[dice.below(items.size)] }

fn Machine.here(self) -> Fix { @fixes[@fixes.size - 1] }

// It turns up somewhere new, and goes back and forth on one line.
fn Machine.make_trip(edit self, edit dice: Rng) {
  (east, north) = pick(edit dice, bearings)
  (first, milestone) = (@moves.size, @milestone)
  @turn_up(edit dice, -400 * east, -400 * north)
  @drive(edit dice, east, north, 3000, 0.0)
  if first > 0 and leap_between(@moves[first - 1], milestone, @moves[first..]) is some(leap) {
    @moves.insert(first, leap)
  }

  for _ in 0..dice.below(6) {
    // It may stand still first, for just the longest gap or for more.
    if dice.chance(0.2) {
      wait = pick(edit dice, [500, 10_000, 10_250])
      @fixes.push(Fix { ..@here(), time: @here().time + wait })
      if wait > 10_000 { @milestone = @here() }
    }

    sign = pick(edit dice, [1, -1])
    @drive(edit dice, sign * east, sign * north, pick(edit dice, [500, 700, 900, 2000]), 0.1)
  }
}

// The way from one trip to the next was driven, if there was time, and if it's in line with the
// 20 cm before it or after it.
fn leap_between(last: Move, milestone: Fix?, next: [Move]) -> Move? {
  (from, to) = (last.to, next[0].from)
  (east, north, time) = (to.x - from.x, to.y - from.y, to.time - from.time)
  if time > 10_000 or east * east + north * north > 16 * time * time { return none }

  under_way = try next.first_where(move => is_past_noise(to, move.to))
  known_at = if is_in_line(last, east, north) and from.time - (try milestone).time <= 10_000 {
    to.time
  } else if is_in_line(under_way, east, north) and under_way.to.time - to.time <= 10_000 {
    under_way.to.time
  } else {
    return none
  }

  length = distance(east, north)
  Move { from, to, east, north, length, trip: last.trip, origin: from, known_at, is_spoiled: true }
}

fn is_past_noise(from: Fix, to: Fix) -> Bool {
  (to.x - from.x).pow(2) + (to.y - from.y).pow(2) > 40_000
}

fn is_in_line(move: Move, east: Int, north: Int) -> Bool {
  move.east * east + move.north * north >= (move.east * north - move.north * east).abs()
}

// It gets to somewhere near (x, y) unseen, across a long gap, an impossible jump or poor fixes.
fn Machine.turn_up(edit self, edit dice: Rng, x: Int, y: Int) {
  var fix = Fix {
    time: 250 * dice.below(80),
    x: x + 50 * dice.between(-20, 20),
    y: y + 50 * dice.between(-20, 20),
    width: 3000,
    reading: if @is_paver { pick(edit dice, [1, 2]) } else { 120 },
  }

  if @fixes.last() is some(last) {
    if (fix.x - last.x).abs() + (fix.y - last.y).abs() < 2000 { fix.x = last.x + 1250 }
    if not @is_paver and dice.chance(0.5) {
      fix.time = last.time + pick(edit dice, [2000, 10_000, 10_250, 30_000])
      @wander_until(edit dice, fix.time)
    } else {
      fix.time = last.time + pick(edit dice, [250, 10_250, 30_000])
    }

    // Only a gap begins a new trip.
    if fix.time - last.time > 10_000 { @trip += 1 }
  }

  @fixes.push(fix)
  @milestone = fix
}

// It sends a poor fix each second, from anywhere on the road.
fn Machine.wander_until(edit self, edit dice: Rng, end: Int) {
  for time in @here().time + 1000..end by 1000 {
    (x, y) = (dice.between(-3000, 3000), dice.between(-1500, 1500))
    @fixes.push(Fix { ..@here(), time, x, y, accuracy: pick(edit dice, [51, 2000]) })
  }
}

// `bad_share` of its short steps have a bad fix in the middle.
fn Machine.drive(edit self, edit dice: Rng, east: Int, north: Int, distance: Int, bad_share: F64) {
  steps = pick(edit dice, [1, 2, 4, 5, 10, 20])
  length = distance / steps
  for step in 0..steps {
    from = @here()
    var to = Fix { ..from, x: from.x + east * length / 5, y: from.y + north * length / 5 }
    to.time += if dice.chance(0.03) { 10_000 } else { 250 * length.ceil_div(1000) }
    if dice.chance(0.1) { to.width = 100 * dice.between(10, 40) }
    if not @is_paver and dice.chance(0.15) {
      to.reading = pick(edit dice, [79, 80, 100, 120, 120, 150, 151])
      to.accuracy = pick(edit dice, [0, 20, 50])
    }

    is_spoiled = step > 0 and length < 500 and dice.chance(bad_share)
    if is_spoiled {
      bad = Fix { ..from, time: from.time + 100 }
      is_wild = @is_paver or dice.chance(0.5)
      @fixes.push(if is_wild { Fix { ..bad, y: 100_000 } } else { Fix { ..bad, accuracy: 51 } })
    }

    @fixes.push(to)
    if @milestone is some(last) and is_past_noise(last, to) { @milestone = to }
    @moves.push(Move {
      from,
      to,
      east,
      north,
      length,
      trip: @trip,
      origin: from,
      known_at: to.time,
      is_spoiled,
    })
  }
}

// A move that went over some point, with its place among the moves and how far along it that was.
data Visit { move: Move, at: Int, along: Int }

fn Machine.visits(self, x: Int, y: Int) -> List<Visit> {
  var found = List<Visit>()
  for at, move in @moves {
    if not (move.progress(move.from.x, move.from.y)
          <= move.progress(x, y)
          < move.progress(move.to.x, move.to.y))
        or not move.reaches(x, y) {
      continue
    }

    along = F64(move.progress(x, y)) / F64(move.east).hypot(F64(move.north))
    found.push(Visit {
      move,
      at,
      along: along.round().to_int() else panic("a move is a few meters"),
    })
  }

  found
}

fn Move.progress(self, x: Int, y: Int) -> Int { (x - @origin.x) * @east + (y - @origin.y) * @north }

// The point is within half of the narrower width of the move.
fn Move.reaches(self, x: Int, y: Int) -> Bool {
  (east, north, half) = (@to.x - @from.x, @to.y - @from.y, min(@from.width, @to.width) / 2)
  whole = east * east + north * north
  part = ((x - @from.x) * east + (y - @from.y) * north).clamp(0, whole)
  (off_x, off_y) =
    (i128(whole * (x - @from.x) - part * east), i128(whole * (y - @from.y) - part * north))
  off_x * off_x + off_y * off_y <= i128(whole * half) * (whole * half)
}

fn distance(x: Int, y: Int) -> Int {
  F64(x).hypot(F64(y)).round().to_int() else panic("a jump is a few meters")
}

// How far the machine is taken to have gone between two visits on one trip.
fn Machine.travel(self, earlier: Visit, later: Visit) -> Int {
  moves = @moves[earlier.at..later.at + 1]
  driven = moves[..moves.size - 1].sum(move => move.length) - earlier.along + later.along
  var breaks = List<Int>(), jumps = 0, east = 0, north = 0
  for i in 1..moves.size {
    (from, to) = (moves[i - 1].to, moves[i].from)
    if (from.x, from.y) != (to.x, to.y) or to.time - from.time > 10_000 { breaks.push(i) }
    jumps += distance(to.x - from.x, to.y - from.y)
    east += to.x - from.x
    north += to.y - from.y
  }

  // If the fix went away and came back to where the machine could have got, its jumps cancel.
  // Otherwise all from the first break to the last may be taken as one jump.
  (first, last) = (breaks.first() else return driven, breaks[breaks.size - 1])
  (left, back) = (moves[first - 1].to, moves[last].from)
  apart = F64(back.x - left.x).hypot(F64(back.y - left.y))
  lost = if 500.0 < apart <= F64(4 * (back.time - left.time)) {
    distance(east, north)
  } else {
    moves[first..last].sum(move => move.length) + distance(back.x - left.x, back.y - left.y)
  }

  driven - min(jumps, lost)
}

fn Machine.continues(self, earlier: Visit, later: Visit) -> Bool {
  (was, now) = (earlier.move, later.move)
  if was.east * now.east + was.north * now.north < 0 { return false }
  if was.trip != now.trip { return now.from.time - was.to.time < 10_000 }
  @travel(earlier, later) <= now.from.width
}

// An earlier visit in the same sweep had good fixes.
fn Machine.repeats(self, earlier: [Visit], visit: Visit) -> Bool {
  last = earlier.last() else return false
  @continues(last, visit)
    and (not last.move.is_spoiled or @repeats(earlier[..earlier.size - 1], last))
}

// A layer's requirements.
pub data Mix { layer: Int, passes: Int, coldest: Int, hottest: Int, cooling_minutes: Int }

pub const mixes = [
  Mix { layer: 1, passes: 2, coldest: 80, hottest: 150, cooling_minutes: 1 },
  Mix { layer: 2, passes: 3, coldest: 100, hottest: 151, cooling_minutes: 2 },
]

// These last long enough for all of a hot sweep's extra time. 100 degrees is just hot enough on the
// first, and just too cool on the second.
pub const lasting_mixes = [
  Mix { layer: 1, passes: 4, coldest: 90, hottest: 150, cooling_minutes: 6 },
  Mix { layer: 2, passes: 5, coldest: 91, hottest: 150, cooling_minutes: 7 },
]

type Verdict = pass | spoiled | same_sweep | too_early | buried | cooled | too_cold | too_hot

// The move that last laid the layer at the point, and those that may have covered it.
fn laying(machines: [Machine], mix: Mix, x: Int, y: Int) -> (Move, List<Move>)? {
  var loads = List<Move>()
  for machine in machines {
    if machine.is_paver { loads.append(machine.visits(x, y).map(visit => visit.move)) }
  }

  loads.retain(load => not load.is_spoiled)
  laid = try loads.filter(load => load.to.reading == mix.layer).max_by(load => load.to.time)
  (laid, loads.filter(load => load.to.reading != mix.layer and load.to.time > laid.from.time))
}

// What each roller's visit to the point is worth to the layer, or none if that wasn't laid there.
fn verdicts(machines: [Machine], mix: Mix, x: Int, y: Int) -> List<Verdict>? {
  (laid, covers) = try laying(machines, mix, x, y)
  var found = List<Verdict>()
  for machine in machines {
    if machine.is_paver { continue }

    visits = machine.visits(x, y)
    for at, visit in visits {
      Move { from, to, .. } = visit.move
      var verdict = Verdict.pass
      if min(from.reading, to.reading) < mix.coldest { verdict = :too_cold }
      if max(from.reading, to.reading) > mix.hottest { verdict = :too_hot }
      if to.time > laid.to.time + 60_000 * mix.cooling_minutes { verdict = :cooled }
      if covers.any(cover => cover.from.time < to.time) { verdict = :buried }
      if from.time < laid.to.time { verdict = :too_early }
      if machine.repeats(visits[..at], visit) { verdict = :same_sweep }
      if visit.move.is_spoiled { verdict = :spoiled }
      found.push(verdict)
    }
  }

  found
}

// Returns none where the layer wasn't laid.
pub fn passes_at(machines: [Machine], mix: Mix, x: Int, y: Int) -> Int? {
  (try verdicts(machines, mix, x, y)).count(verdict => verdict is :pass)
}

pub data Prospect { passes: Int, state: Text, deadline: Int }

// Returns none unless the point is paved and short of passes. The machines have worked until `at`.
pub fn prospect_at(
  machines: [Machine],
  mix: Mix,
  x: Int,
  y: Int,
  at: Int,
  window: Int,
) -> Prospect? {
  passes = try passes_at(machines, mix, x, y)
  if passes >= mix.passes { return none }

  (laid, covers) = try laying(machines, mix, x, y)
  var sweeps = List<Move>()
  for machine in machines {
    if machine.is_paver { continue }

    visits = machine.visits(x, y)
    for i, visit in visits {
      is_sweep = not (visit.move.is_spoiled or machine.repeats(visits[..i], visit))
      if is_sweep and visit.move.from.time >= laid.to.time { sweeps.push(visit.move) }
    }
  }

  last_time = sweeps.map(sweep => sweep.to.time).max()
  latest = sweeps.filter(sweep => sweep.to.time == last_time)
  hottest = latest.map(sweep => max(sweep.from.reading, sweep.to.reading)).max()
  coolest = latest.map(sweep => min(sweep.from.reading, sweep.to.reading)).min()

  var deadline = laid.to.time + window
  if last_time is some(time) and coolest is some(degrees) and degrees >= mix.coldest + 10 {
    deadline = max(deadline, time + 300_000)
  }

  deadline = min(deadline, laid.to.time + 60_000 * mix.cooling_minutes)
  var state = "open"
  if at >= deadline { state = "late" }
  if hottest is some(degrees) and degrees < mix.coldest { state = "cold" }
  if not covers.is_empty() { state = "covered" }
  Prospect { passes, state, deadline }
}

test "the made-up work has cells in each state" {
  var dice = random.new(1), seen = Set<Text>()
  for _ in 0..10 {
    machines = crew(edit dice).map(machine => machine.until(90_000))
    for x in -2950..3000 by 100 {
      seen.add((prospect_at(machines, mixes[1], x, 50, 90_000, 60_000) else continue).state)
    }
  }

  expect seen.keys().sorted() == ["cold", "covered", "late", "open"]
}

test "the made-up work has cells with no extra time, all of it, and some of it" {
  var dice = random.new(1), seen = Set<Text>()
  mix = lasting_mixes[0]
  for _ in 0..10 {
    machines = crew(edit dice)
    for x in -2950..3000 by 100 {
      (laid, _) = laying(machines, mix, x, 50) else continue
      prospect = prospect_at(machines, mix, x, 50, 0, 60_000) else continue
      seen.add(match prospect.deadline - laid.to.time {
        60_000 => "none"
        360_000 => "some"
        else => "all"
      })
    }
  }

  expect seen.keys().sorted() == ["all", "none", "some"]
}

test "the made-up work has passes, and visits that fail for each reason" {
  var dice = random.new(1), seen = Set<Verdict>()
  for _ in 0..10 {
    machines = crew(edit dice)
    for x in -2950..3000 by 100 {
      seen.extend(verdicts(machines, mixes[0], x, 50) else continue)
    }
  }

  expect seen == Set.of(Verdict.all)
}
