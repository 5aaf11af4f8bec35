// One machine's reports in one minute of the clock. They're saved together, in the order of their
// times, so it makes no difference in what order or how often they arrived.
import server/store
import ./report { Report }

// That's a hundred a second.
pub const max_reports = 6000

pub type Minute { pub readonly reports: List<Report> = [] }
  claim every i in 1..@reports.size { @reports[i - 1].time < @reports[i].time }

pub Minute is store.Row

pub type Refusal = conflicting_report | too_many_reports

pub fn Minute.new() -> Minute { Minute {} }

// Minutes are numbered from the start of 1970.
pub fn number_at(time: Moment) -> Int { time.micros().floor_div(60_000_000) }

pub fn Minute.add(edit self, report: Report) {
  claim if succeeds { @reports.has(report) }
  claim every earlier in old @reports { @reports.has(earlier) }
  claim every kept in @reports { kept == report or (old @reports).has(kept) }

  // A report is refused only if it contradicts another, or there's no room for it.
  claim if fails {
    (any other in old @reports { other.time == report.time and other != report })
      or ((old @reports).size >= 6000 and not (old @reports).has(report))
  }

  at = @position_for(report)
  if @reports.get(at) is some(existing) and existing.time == report.time {
    if existing == report { return }
    fail Refusal.conflicting_report
  }

  if @reports.size >= max_reports { fail Refusal.too_many_reports }
  @reports.insert(at, report)
}

pub fn Minute.has_all_of(self, other: Minute) -> Bool {
  claim result == every report in other.reports { @reports.has(report) }

  other.reports.all(report => @reports.get(@position_for(report)) == report)
}

// With no `time`, that's all of them.
pub fn Minute.reports_until(self, time: Moment?) -> [Report] {
  claim every report in result { @reports.has(report) }
  claim every report in @reports { result.has(report) == report.is_dated_by(time) }

  last = time else return @reports
  @reports[..@reports.partition_point(each => each.time <= last)]
}

fn Minute.position_for(self, report: Report) -> Int {
  @reports.partition_point(each => each.time < report.time)
}
