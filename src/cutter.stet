// A track's second stage. It holds a run's fixes until they can be made into legs.
import ./fix { Fix, has_report, has_step, is_in_order, is_part_of }
import ./geometry { Vector }
import ./leg { without_wandering }
import ./report { Report, is_close }
import ./spans

// A leg, before it has a machine and an odometer.
pub data Piece { fixes: List<Fix>, heading: Vector, entry: Vector } where fixes.size >= 2

// What a machine does, in order. It `stands` at the last fix of a run, if that isn't in a leg.
pub type Event = starts_run(Report) | drives(Piece) | stands(Report)

pub type Cutter {
  fixes: List<Fix> = [],    // The run's, from the end of its last leg.
  heading: Vector? = none,  // Which way the machine was going at the first of those.
  left_over: Size = 0,      // How many of them made no leg when they were last tried.

  // For proofs: all of the fixes that it has been given, the pieces that it has returned, and the
  // reports whose steps it has forgotten as wandering.
  pub readonly given: ProofOnly<List<Fix>> = proof_only([]),
  pub readonly made: ProofOnly<List<Piece>> = proof_only([]),
  forgotten: ProofOnly<List<Report>> = proof_only([]),
}
  claim is_part_of(@fixes, @given) and every piece in @made { is_part_of(piece.fixes, @given) }
  claim if not @fixes.is_empty() { @fixes.last()?.report == @given.last()?.report }

  // No step is in two pieces.
  claim if is_in_order(@given) {
    is_in_order(@fixes) and are_apart_until(@made, @fixes.first()?.report.time)
  }

  // No step is lost: it's either still waiting, or has been dealt with.
  claim if is_in_order(@given) {
    every i in 1..@given.size {
      (before, after) = (@given[i - 1].report, @given[i].report)
      if @is_waiting(after) {
        @forgotten.has(after)
          or (has_report(@fixes, after)
            and (@given[i].link is not :step or has_step(@fixes, before, after)))
      } else {
        @given[i].link is not :step or @has_dealt_with(before, after)
      }
    }
  }

pub fn Cutter.new() -> Cutter { Cutter {} }

// More fixes may follow these.
pub fn Cutter.add(edit self, fixes: [Fix]) -> List<Event> {
  proved require @can_take(fixes)
  claim @given == old @given + fixes and @made == old @made + pieces_in(result)
  claim @is_in_run() == ((old self).is_in_run() or not fixes.is_empty())

  var events = @push_all(fixes)

  // Waiting for twice as many means that a long stop isn't gone over again every minute.
  if @fixes.size > 2 * @left_over {
    @cut(edit events, is_run_over: false)
    @forget_wandering()
  }

  events
}

// These are the last of a shift's fixes.
pub fn Cutter.end_shift(edit self, fixes: [Fix]) -> List<Event> {
  proved require @can_take(fixes)
  claim @given == old @given + fixes and @made == old @made + pieces_in(result)
  claim not @is_in_run()

  var events = @push_all(fixes)
  @end_run(edit events)
  events
}

fn Cutter.push_all(edit self, fixes: [Fix]) -> List<Event> {
  proved require @can_take(fixes)
  claim @given == old @given + fixes and @made == old @made + pieces_in(result)
  claim @is_in_run() == ((old self).is_in_run() or not fixes.is_empty())

  var events = List<Event>()
  events.reserve(fixes.size)
  for fix in fixes {
    if fix.link is :start {
      @end_run(edit events)
      events.push(:starts_run(fix.report))
    }

    @push(fix)
  }

  events
}

fn Cutter.push(edit self, fix: Fix) {
  proved require @is_in_run() == (fix.link is not :start)
  claim @given == old @given + [fix] and @made == old @made and @is_in_run()

  @fixes.push(fix)
  @given = proof_only(@given + [fix])
}

fn Cutter.end_run(edit self, edit events: List<Event>) {
  claim @has_told(old self, old events, events) and not @is_in_run()

  if @fixes.size > 1 { @cut(edit events, is_run_over: true) }
  if @fixes is [_, .., last] { events.push(:stands(last.report)) }
  @fixes.clear()
  (@heading, @left_over) = (none, 0)
}

// Makes all the legs that it can, and keeps the fixes from the end of the last one.
fn Cutter.cut(edit self, edit events: List<Event>, is_run_over: Bool) {
  proved require @is_in_run()
  claim @has_told(old self, old events, events) and @is_in_run()
  claim spans.stays_put(@fixes, 0, @fixes.size)

  (found, heading) = spans.of_run(@fixes, @heading, is_run_over)
  for done, span in found {
    invariant every i in 1..spans.end_of(found[..done]) + 1 {
      if @fixes[i].link is :step { is_in_a_piece(@made, @fixes[i - 1].report, @fixes[i].report) }
    }

    invariant if is_in_order(@given) {
      are_apart_until(@made, @fixes[spans.end_of(found[..done])].report.time)
    }

    fixes = copy @fixes[span.first..span.last + 1]
    piece = Piece { fixes, heading: span.heading, entry: span.entry }
    @made = proof_only(@made + [piece])
    events.push(:drives(piece))
  }

  @fixes.remove_range(0, found.last()?.last else 0)
  @heading = heading
}

// Keeps a long stop in little memory. The next leg begins at the first fix, or if the machine
// reverses, maybe at the farthest, so both are kept. A fix that swings by half a meter would make
// more legs from there, and some of those are forgotten too.
fn Cutter.forget_wandering(edit self) {
  proved require spans.stays_put(@fixes, 0, @fixes.size)
  claim @given == old @given and @made == old @made and @is_in_run()

  tip = @heading.map(forward => spans.farthest_ahead(@fixes, forward)) else 0
  @fixes = without_wandering(@fixes[..tip + 1]) + without_wandering(@fixes[tip..])[1..]
  @left_over = @fixes.size
  @forgotten = proof_only(@forgotten + missing(old @fixes, @fixes))
}

pub spec fn Piece.start(self) -> Report { @fixes[0].report }

pub spec fn Piece.end(self) -> Report { @fixes[@fixes.size - 1].report }

// Each ends no later than any after it starts.
pub spec fn are_apart(pieces: [Piece]) -> Bool {
  every later in 0..pieces.size {
    every earlier in 0..later { pieces[earlier].end().time <= pieces[later].start().time }
  }
}

// They're apart, each is in order, and none ends after `time`.
spec fn are_apart_until(pieces: [Piece], time: Moment?) -> Bool {
  are_apart(pieces) and every piece in pieces {
    is_in_order(piece.fixes) and if time is some(last) { piece.end().time <= last }
  }
}

spec fn Cutter.is_waiting(self, report: Report) -> Bool {
  @fixes.first() is some(first) and first.report.time < report.time
}

// The step is in a piece, or was forgotten as wandering, or is in the stop that its run ends with.
pub spec fn Cutter.has_dealt_with(self, before: Report, after: Report) -> Bool {
  is_in_a_piece(@made, before, after)
    or @forgotten.has(after)
    or is_in_last_stop(@given, @forgotten, after, not @is_in_run())
}

spec fn is_in_a_piece(pieces: [Piece], before: Report, after: Report) -> Bool {
  any piece in pieces { has_step(piece.fixes, before, after) }
}

// From before this report to the end of its run, each fix is within half a meter of one spot, or
// was forgotten.
spec fn is_in_last_stop(fixes: [Fix], forgotten: [Report], report: Report, is_over: Bool) -> Bool {
  any from in 0..fixes.size {
    any end in from + 1..=fixes.size {
      fixes[from].report.time < report.time <= fixes[end - 1].report.time
        and (if end == fixes.size { is_over } else { fixes[end].link is :start })
        and every at in from + 1..end {
          is_close(fixes[from].report, fixes[at].report) or forgotten.has(fixes[at].report)
        }
    }
  }
}

// The reports that `thinned` lacks, or lacks the step to.
spec fn missing(whole: [Fix], thinned: [Fix]) -> [Report] {
  claim every i in 1..whole.size { result.has(whole[i].report) or is_kept(whole, i, thinned) }

  if whole.size < 2 { return [] }
  last = whole.size - 1
  missing(whole[..last], thinned)
    + if is_kept(whole, last, thinned) { [] } else { [whole[last].report] }
}

spec fn is_kept(whole: [Fix], at: Int, thinned: [Fix]) -> Bool {
  0 < at < whole.size
    and has_report(thinned, whole[at].report)
    and (whole[at].link is not :step or has_step(thinned, whole[at - 1].report, whole[at].report))
}

pub spec fn Cutter.is_in_run(self) -> Bool { not @fixes.is_empty() }

// The fixes carry on no run but one that's open.
pub spec fn Cutter.can_take(self, fixes: [Fix]) -> Bool {
  @is_in_run() or fixes.is_empty() or fixes[0].link is :start
}

// It has had no more fixes since `earlier`, and the events have gained just the pieces it has made.
spec fn Cutter.has_told(self, earlier: Cutter, before: [Event], after: [Event]) -> Bool {
  @given == earlier.given
    and earlier.made.is_prefix_of(@made)
    and pieces_in(after) == pieces_in(before) + @made[earlier.made.size..]
}

pub spec fn pieces_in(events: [Event]) -> [Piece] {
  events.filter_map(event => if event is :drives(piece) { piece } else { none })
}
