// Turns one machine's reports into the legs that it drove, as they're read. They pass through three
// stages, which hold only the last few minutes and the legs that are wanted.
//
// So in two cases, the legs depend on how the reports are handed over: when a run's first good
// fixes are slow to get ahead of wild ones (see `lookahead` in judge.stet), and when a standing fix
// swings by half a meter (see `forget_wandering` in cutter.stet). The server always hands them over
// a minute at a time from the start of a shift, so its answers don't depend on how they were
// posted.
import ./cutter { Cutter, are_apart }
import ./fix { is_unbroken }
import ./geometry { Point }
import ./judge { Judge }
import ./leg { Leg }
import ./report { Limits, Report, are_in_order }
import ./trail { Trail }

pub type Track { judge: Judge, cutter: Cutter, trail: Trail }
  // Each stage has been given just what the one before it returned.
  claim @cutter.given == @judge.found and @trail.given == @cutter.made
  claim if @judge.is_in_run() { @cutter.is_in_run() }

pub fn Track.new(machine: Int, limits: Limits) -> Track {
  Track { judge: Judge(limits), cutter: Cutter(), trail: Trail(machine, limits) }
}

// The reports are in the order of their times, and later than any that it has had.
pub fn Track.add(edit self, reports: [Report], is_wanted: fn(Leg) -> Bool) {
  claim @given() == (old self).given() + reports and @limits() == (old self).limits()

  fixes = @judge.add(reports)
  events = @cutter.add(fixes)
  @trail.add(events, is_wanted)
}

// Any later report comes after a long gap.
pub fn Track.end_shift(edit self, is_wanted: fn(Leg) -> Bool) {
  claim @given() == (old self).given() and @limits() == (old self).limits()

  // No step is in two legs.
  claim if are_in_order(@given()) { are_apart(@trail.given) }

  // No step that's within the limits is lost, unless the machine was going nowhere.
  claim if are_in_order(@given()) {
    every at in 1..@given().size {
      @judge.may_leave_out(at) or @cutter.has_dealt_with(@given()[at - 1], @given()[at])
    }
  }

  fixes = @judge.end_shift()
  events = @cutter.end_shift(fixes)
  @trail.add(events, is_wanted)
  @trail.end_run()
}

// Where its last leg ended, whether or not that was wanted.
pub fn Track.last_stop(self) -> Point? { @trail.pause?.start }

pub fn Track.into_legs(take self) -> List<Leg> {
  claim every leg in result {
    is_unbroken(leg.fixes, (old self).limits())
      and every fix in leg.fixes { (old self).given().has(fix.report) }
  }

  @trail.into_legs()
}

pub spec fn Track.limits(self) -> Limits { @judge.limits }

// All of the reports that it has had.
pub spec fn Track.given(self) -> [Report] { @judge.given }
