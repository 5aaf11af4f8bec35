import ./samples { report_at }

fn minute_of(seconds: [Int]) -> Minute {
  var filled = Minute()
  for second in seconds { filled.add(report_at(F64(second), F64(second), 0.0)) }
  filled
}

type Second = Int where 0 <= it < 60

test "order and repeats make no difference" (seconds: List<Second>) {
  expect minute_of(seconds + seconds.reversed()) == minute_of(seconds.sorted())
}

test "a machine can't be in two places at once" {
  var filled = minute_of([1, 2, 3])
  expect filled.add(report_at(2.0, 2.001, 0.0)) fails :conflicting_report
}

test "a full minute takes a repeat, but nothing new" {
  var full = Minute()
  for i in 0..6000 { full.add(report_at(F64(i) / 100.0, 0.0, 0.0)) }
  full.add(report_at(1.0, 0.0, 0.0))
  expect full.add(report_at(1.001, 0.0, 0.0)) fails :too_many_reports
}
