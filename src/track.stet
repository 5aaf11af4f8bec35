// Turns one machine's reports into the legs that it drove, as they're read. It holds only the last
// few minutes and the legs that are wanted, and how the reports are handed to it changes no leg.
import ./fix { Fix, has_report, is_unbroken }
import ./geometry { Vector }
import ./leg { Leg, without_wandering }
import ./odometer { Mark, Odometer, RunEnds }
import ./pause { Pause }
import ./report { Limits, Report }
import ./runs { Run }
import ./spans

// Whether a run goes on from a report depends on those up to this long after it.
const lookahead = 3m

pub type Track {
  pub readonly pause: Pause? = none,  // The one since its last leg, if it has driven.
  machine: Int,
  pub readonly limits: Limits,
  legs: List<Leg> = [],
  reports: List<Report> = [],
  judged: Int = 0,  // How many of those have been made into fixes or left out.
  run: Run? = none,
  fixes: List<Fix> = [],    // The run's, since its last leg.
  heading: Vector? = none,  // Which way the machine was going at the first of those.
  left_over: Int = 0,       // How many of them made no leg when they were last tried.
  run_start: Mark? = none,  // Where the run's first leg began,
  run_end: Mark? = none,    // and where its latest one ended.
  earlier_legs: Int = 0,    // How many of `legs` are from earlier runs.
}
  claim is_unbroken(@fixes, @limits)
  claim every leg in @legs { is_unbroken(leg.fixes, @limits) }
  claim 0 <= @judged <= @reports.size and runs.is_at(@run, @reports, @judged, @limits)
  claim if @run is not none { @fixes.last()?.report == @reports[@judged - 1] }

pub spec fn Track.holds(self, report: Report) -> Bool {
  @reports.has(report)
    or has_report(@fixes, report)
    or any leg in @legs { has_report(leg.fixes, report) }
}

// It's still the same track, and holds no reports but its earlier ones and these.
pub spec fn Track.adds_only(self, earlier: Track, reports: [Report]) -> Bool {
  @limits == earlier.limits and every report: Report {
    if @holds(report) { earlier.holds(report) or reports.has(report) }
  }
}

pub fn Track.new(machine: Int, limits: Limits) -> Track { Track { machine, limits } }

// The reports are in the order of their times, and later than any that it has had.
pub fn Track.add(edit self, reports: [Report], is_wanted: fn(Leg) -> Bool) {
  claim @adds_only(old self, reports)

  now = (reports.last() else return).time
  @reports.extend(reports)
  @judge(@reports.partition_point(each => each.time < now - lookahead), is_wanted)

  // Waiting for twice as many means that a long stop isn't gone over again every minute.
  if @fixes.size > 2 * @left_over { @make_legs(false, is_wanted) }

  forgotten = max(@judged - 1, 0)
  @reports.remove_range(0, forgotten)
  @judged -= forgotten
}

// Any later report comes after a long gap.
pub fn Track.end_shift(edit self, is_wanted: fn(Leg) -> Bool) {
  claim @adds_only(old self, [])

  @judge(@reports.size, is_wanted)
  @end_run(is_wanted)
  (@reports, @judged) = ([], 0)
}

pub fn Track.into_legs(take self) -> List<Leg> {
  claim every leg in result {
    is_unbroken(leg.fixes, (old self).limits)
      and every fix in leg.fixes { (old self).holds(fix.report) }
  }

  @legs
}

fn Track.judge(edit self, stop: Int, is_wanted: fn(Leg) -> Bool) {
  claim @adds_only(old self, [])

  var run = @run.take()
  (places, judged) = runs.follow(edit run, @reports, @judged, stop, @limits)
  for done, place in places {
    invariant @adds_only(old self, []) and @run is none and @reports == old @reports
    invariant if done > 0 {
      @fixes.last()?.report == @reports[places[done - 1].at]
    } else {
      @fixes == old @fixes
    }

    report = @reports[place.at]
    if place.link is :start {
      @end_run(is_wanted)
      if edit @pause is some(pause) { pause.add(report) }
    }

    @fixes.push(Fix { report, link: place.link })
  }

  (@run, @judged) = (run, judged)
}

fn Track.end_run(edit self, is_wanted: fn(Leg) -> Bool) {
  claim @adds_only(old self, []) and @run is none and @reports == old @reports

  @run = none
  if @fixes.is_empty() { return }

  @make_legs(true, is_wanted)
  if edit @pause is some(pause) and @fixes.size > 1 {
    pause.add_stand(@fixes[@fixes.size - 1].report)
  }

  if (@run_start, @run_end) is (some(start), some(end)) {
    ends = RunEnds { start, end, max_speed: @limits.max_speed }
    for edit leg in @legs[@earlier_legs..] { leg.odometer.run = ends }
  }

  @fixes.clear()
  (@left_over, @run_start, @earlier_legs) = (0, none, @legs.size)
}

fn Track.make_legs(edit self, is_run_over: Bool, is_wanted: fn(Leg) -> Bool) {
  claim @adds_only(old self, [])
    and @reports == old @reports
    and @run == old @run
    and @judged == old @judged

  (found, heading) = spans.of_run(@fixes, @heading, is_run_over)
  for span in found {
    leg = Leg {
      machine: @machine,
      odometer: @pause.map(pause => pause.next_odometer(@limits)) else Odometer {},
      fixes: copy @fixes[span.first..span.last + 1],
      heading: span.heading,
      entry: span.entry,
    }

    @run_start = @run_start else Mark(leg.fixes[0].report, leg.odometer)
    @run_end = Mark(leg.last_report(), leg.final_odometer())
    @pause = Pause.after(leg)
    if is_wanted(leg) {
      @legs.push(Leg { ..leg, fixes: without_wandering(leg.fixes) })
    }
  }

  @fixes.remove_range(0, found.last()?.last else 0)
  @heading = heading
  if not is_run_over { @forget_wandering() }
}

// The next leg begins at the first fix, or if the machine reverses, maybe at the farthest.
fn Track.forget_wandering(edit self) {
  claim @adds_only(old self, [])
    and @reports == old @reports
    and @run == old @run
    and @judged == old @judged

  tip = @heading.map(forward => spans.farthest_ahead(@fixes, forward)) else 0
  @fixes = without_wandering(@fixes[..tip + 1]) + without_wandering(@fixes[tip..])[1..]
  @left_over = @fixes.size
}
