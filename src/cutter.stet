// A track's second stage. It holds a run's fixes until they can be made into legs.
import ./fix { Fix, is_part_of }
import ./geometry { Vector }
import ./leg { without_wandering }
import ./report { Report }
import ./spans

// A leg, before it has a machine and an odometer.
pub data Piece { fixes: List<Fix>, heading: Vector, entry: Vector } where fixes.size >= 2

// What a machine does, in order. It `stands` at the last fix of a run, if that isn't in a leg.
pub type Event = starts_run(Report) | drives(Piece) | stands(Report)

pub type Cutter {
  fixes: List<Fix> = [],    // The run's, from the end of its last leg.
  heading: Vector? = none,  // Which way the machine was going at the first of those.
  left_over: Size = 0,      // How many of them made no leg when they were last tried.

  // For proofs: all of the fixes that it has been given, and the pieces that it has returned.
  pub readonly given: ProofOnly<List<Fix>> = proof_only([]),
  pub readonly made: ProofOnly<List<Piece>> = proof_only([]),
}
  claim is_part_of(@fixes, @given) and every piece in @made { is_part_of(piece.fixes, @given) }
  claim if not @fixes.is_empty() { @fixes.last()?.report == @given.last()?.report }

pub fn Cutter.new() -> Cutter { Cutter {} }

// More fixes may follow these.
pub fn Cutter.add(edit self, fixes: [Fix]) -> List<Event> {
  proved require @can_take(fixes)
  claim @given == old @given + fixes and @made == old @made + pieces_in(result)
  claim @is_in_run() == ((old self).is_in_run() or not fixes.is_empty())

  var events = @push_all(fixes)

  // Waiting for twice as many means that a long stop isn't gone over again every minute.
  if @fixes.size > 2 * @left_over {
    @cut(edit events, is_run_over: false)
    @forget_wandering()
  }

  events
}

// These are the last of a shift's fixes.
pub fn Cutter.end_shift(edit self, fixes: [Fix]) -> List<Event> {
  proved require @can_take(fixes)
  claim @given == old @given + fixes and @made == old @made + pieces_in(result)
  claim not @is_in_run()

  var events = @push_all(fixes)
  @end_run(edit events)
  events
}

fn Cutter.push_all(edit self, fixes: [Fix]) -> List<Event> {
  proved require @can_take(fixes)
  claim @given == old @given + fixes and @made == old @made + pieces_in(result)
  claim @is_in_run() == ((old self).is_in_run() or not fixes.is_empty())

  var events = List<Event>()
  events.reserve(fixes.size)
  for done, fix in fixes {
    invariant @given == old @given + fixes[..done] and @made == old @made + pieces_in(events)
    invariant @is_in_run() == ((old self).is_in_run() or done > 0)

    if fix.link is :start {
      @end_run(edit events)
      events.push(:starts_run(fix.report))
    }

    @push(fix)
  }

  events
}

fn Cutter.push(edit self, fix: Fix) {
  proved require @is_in_run() == (fix.link is not :start)
  claim @given == old @given + [fix] and @made == old @made and @is_in_run()

  @fixes.push(fix)
  @given = proof_only(@given + [fix])
}

fn Cutter.end_run(edit self, edit events: List<Event>) {
  claim @has_told(old self, old events, events) and not @is_in_run()

  if @fixes.size > 1 { @cut(edit events, is_run_over: true) }
  if @fixes is [_, .., last] { events.push(:stands(last.report)) }
  @fixes.clear()
  (@heading, @left_over) = (none, 0)
}

// Makes all the legs that it can, and keeps the fixes from the end of the last one.
fn Cutter.cut(edit self, edit events: List<Event>, is_run_over: Bool) {
  proved require @is_in_run()
  claim @has_told(old self, old events, events) and @is_in_run()

  (found, heading) = spans.of_run(@fixes, @heading, is_run_over)
  for span in found {
    invariant @has_told(old self, old events, events) and @fixes == old @fixes

    fixes = copy @fixes[span.first..span.last + 1]
    piece = Piece { fixes, heading: span.heading, entry: span.entry }
    @made = proof_only(@made + [piece])
    events.push(:drives(piece))
  }

  @fixes.remove_range(0, found.last()?.last else 0)
  @heading = heading
}

// The next leg begins at the first fix, or if the machine reverses, maybe at the farthest.
fn Cutter.forget_wandering(edit self) {
  proved require @is_in_run()
  claim @given == old @given and @made == old @made and @is_in_run()

  tip = @heading.map(forward => spans.farthest_ahead(@fixes, forward)) else 0
  @fixes = without_wandering(@fixes[..tip + 1]) + without_wandering(@fixes[tip..])[1..]
  @left_over = @fixes.size
}

pub spec fn Cutter.is_in_run(self) -> Bool { not @fixes.is_empty() }

// The fixes carry on no run but one that's open.
pub spec fn Cutter.can_take(self, fixes: [Fix]) -> Bool {
  @is_in_run() or fixes.is_empty() or fixes[0].link is :start
}

// It has had no more fixes since `earlier`, and the events have gained just the pieces it has made.
spec fn Cutter.has_told(self, earlier: Cutter, before: [Event], after: [Event]) -> Bool {
  @given == earlier.given
    and earlier.made.is_prefix_of(@made)
    and pieces_in(after) == pieces_in(before) + @made[earlier.made.size..]
}

pub spec fn pieces_in(events: [Event]) -> [Piece] {
  events.filter_map(event => if event is :drives(piece) { piece } else { none })
}
