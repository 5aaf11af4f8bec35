// A report that a run has kept, with how the machine got to it.
import ./report { Limits, Report, is_believable_step }

// Only a step, which is between two consecutive reports, sweeps anything. A hop passes over reports
// that have been left out, and a leap is a hop of a whole leg or more. All three are believed to be
// the machine's path, unlike the gap or the jump before a run's start.
pub type Link = start | step | hop | leap

pub data Fix { report: Report, link: Link }

// Each step is believable.
pub spec fn is_unbroken(fixes: [Fix], limits: Limits) -> Bool {
  every i in 1..fixes.size {
    if fixes[i].link is :step {
      is_believable_step(fixes[i - 1].report, fixes[i].report, limits)
    }
  }
}

pub spec fn has_report(fixes: [Fix], report: Report) -> Bool {
  any fix in fixes { fix.report == report }
}

// Two of the fixes are a step between these reports.
pub spec fn has_step(fixes: [Fix], before: Report, after: Report) -> Bool {
  any i in 1..fixes.size {
    fixes[i].link is :step and fixes[i - 1].report == before and fixes[i].report == after
  }
}

// The part has no report or step that the whole lacks.
pub spec fn is_part_of(part: [Fix], whole: [Fix]) -> Bool {
  (every fix in part { has_report(whole, fix.report) }) and every i in 1..part.size {
    if part[i].link is :step { has_step(whole, part[i - 1].report, part[i].report) }
  }
}

pub spec fn is_in_order(fixes: [Fix]) -> Bool {
  every later in 0..fixes.size {
    every earlier in 0..later { fixes[earlier].report.time < fixes[later].report.time }
  }
}
