// A track's first stage. It holds a machine's last few minutes of reports, and judges each to be a
// fix of some run, or left out.
import ./fix { Fix, has_step, is_in_order, is_unbroken }
import ./report { Limits, Report, are_in_order, is_bad_step, may_be_left_out }
import ./runs { Run }

// A report is judged once there's another that's over this much later, or its shift has ended. A
// road's longest gap is at most a minute. A hop may take one gap to land, what the fix does next
// may take another, and the third minute is room for noise to settle.
//
// That isn't always enough for a new run whose good fixes take turns with wild ones, which may need
// eleven hops to get ahead. If it hasn't by the last report that has been read, it's dropped.
const lookahead = 3m

pub type Judge {
  pub readonly limits: Limits,
  reports: List<Report> = [],
  judged: Int = 0,   // How many of those have been made into fixes or left out.
  run: Run? = none,  // The one that has got to the last of them.

  // For proofs: all of the reports that it has been given, the last of each shift, and the fixes
  // that it has returned.
  pub readonly given: ProofOnly<List<Report>> = proof_only([]),
  shift_ends: ProofOnly<List<Report>> = proof_only([]),
  pub readonly found: ProofOnly<List<Fix>> = proof_only([]),
}
  claim 0 <= @judged <= @reports.size and runs.is_at(@run, @reports, @judged, @limits)
  claim @reports.size <= @given.size and @given[@given.size - @reports.size..] == @reports
  claim if @run is not none { @found.last()?.report == @reports[@judged - 1] }
  claim is_unbroken(@found, @limits) and every fix in @found { @given.has(fix.report) }
  claim if @run is none and @done() > 0 {
    @shift_ends.has(@given[@done() - 1]) or @given[@done() - 1].is_poor()
  }
  claim if are_in_order(@given) {
    is_in_order(@found)
      and every fix in @found { @done() > 0 and fix.report.time <= @given[@done() - 1].time }
  }

  // Each step that has been judged is in a run, unless it may be left out.
  claim every at in 1..@done() {
    @may_leave_out(at) or has_step(@found, @given[at - 1], @given[at])
  }

  // A run starts only at a break.
  claim every fix in @found {
    if fix.link is :start {
      any at in 0..@done() { @given[at] == fix.report and @is_break(at) }
    }
  }

pub fn Judge.new(limits: Limits) -> Judge { Judge { limits } }

// Returns the fixes that can now be told.
pub fn Judge.add(edit self, reports: [Report]) -> List<Fix> {
  claim @given == old @given + reports and @has_added(old self, result)

  now = (reports.last() else return []).time
  @reports.extend(reports)
  @given = proof_only(@given + reports)
  proof report.left_out_of_more(old @given, @given, 0, @limits)
  fixes = @judge_up_to(@reports.partition_point(each => each.time < now - lookahead))

  forgotten = max(@judged - 1, 0)
  @reports.remove_range(0, forgotten)
  @judged -= forgotten
  fixes
}

// Returns the rest of the shift's fixes.
pub fn Judge.end_shift(edit self) -> List<Fix> {
  claim @given == old @given and @has_added(old self, result) and not @is_in_run()
  claim @done() == @given.size

  fixes = @judge_up_to(@reports.size)
  (@reports, @judged, @run) = ([], 0, none)
  @shift_ends = proof_only(@shift_ends + @given.last_items(1))
  fixes
}

fn Judge.judge_up_to(edit self, stop: Int) -> List<Fix> {
  require stop <= @reports.size
  claim @given == old @given and @reports == old @reports and @has_added(old self, result)
  claim @judged >= stop

  proof report.left_out_of_more(@reports, @given, @given.size - @reports.size, @limits)
  (places, judged) = runs.follow(edit @run, @reports, @judged, stop, @limits)
  @judged = judged
  fixes = places.map(place => Fix { report: @reports[place.at], link: place.link })
  @found = proof_only(@found + fixes)
  fixes
}

// How many of all its reports have been judged.
pub spec fn Judge.done(self) -> Int { @given.size - @reports.size + @judged }

// The report is the first of a shift, or the step to it is bad.
spec fn Judge.is_break(self, at: Int) -> Bool {
  at == 0
    or (0 < at < @given.size and @shift_ends.has(@given[at - 1]))
    or is_bad_step(@given, at, @limits)
}

pub spec fn Judge.may_leave_out(self, at: Int) -> Bool {
  @is_break(at) or may_be_left_out(@given, at, @limits)
}

pub spec fn Judge.is_in_run(self) -> Bool { @run is not none }

// It has found just these fixes since `earlier`, and they carry on no run but one that was open.
pub spec fn Judge.has_added(self, earlier: Judge, fixes: [Fix]) -> Bool {
  @limits == earlier.limits
    and @found == earlier.found + fixes
    and (earlier.is_in_run()
      or if fixes.first() is some(first) { first.link is :start } else { not @is_in_run() })
}
