// Reports, sweeps and limits for tests, which are written in seconds and meters.
import ./geometry { Point, Vector }
import ./layer { Layer, LayerNumber }
import ./leg { Crossing, Leg }
import ./odometer { Odometer }
import ./report { Limits, Report, Work }
import ./sweeps { sweeps_over }
import ./track { Track }
import ./units

pub const usual_limits = Limits { max_gap: 10s, max_speed: 4000 }
pub const hot = Work.rolling(120_000)

pub const usual_layer = Layer {
  required_passes: 2,
  min_temperature: 80_000,
  max_temperature: 150_000,
  cooling_time: 1h,
}

// The drum or screed is 2 m wide.
pub fn report_at(seconds: F64, x: F64, y: F64, work: Work = hot) -> Report {
  Report {
    time: Moment.from_ms(units.to_thousandths(seconds)),
    position: Point.from_meters(x, y),
    width: 2000,
    work,
  }
}

pub fn poor(report: Report) -> Report { Report { ..report, accuracy: units.to_nanometers(0.3) } }

// A report each second, at these places on the x axis.
pub fn along_x(places: [F64], from: Int = 0, work: Work = hot) -> List<Report> {
  List.filled_by(places.size, i => report_at(F64(from + i), places[i], 0.0, work))
}

// All of a machine's legs, when its reports are handed over at once.
pub fn legs_of(machine: Int, reports: [Report], limits: Limits) -> List<Leg> {
  var track = Track(machine, limits)
  track.add(reports, _ => true)
  track.end_shift(_ => true)
  track.into_legs()
}

pub fn sweeps_at(legs: [Leg], x: F64, y: F64) -> List<Crossing> {
  var borrowed = List<read Leg>()
  for leg in legs { borrowed.push(leg) }
  sweeps_over(Point.from_meters(x, y), borrowed)
}

pub fn count(legs: [Leg], x: F64, y: F64 = 0.0) -> Int { sweeps_at(legs, x, y).size }

// This takes the second that begins at `second`.
fn sweep_at(second: Int, before: Work, after: Work) -> Crossing {
  Crossing {
    machine: 0,
    odometer: Odometer {},
    heading: Vector { x: 1000, y: 0 },
    before: report_at(F64(second), 0.0, 0.0, before),
    after: report_at(F64(second + 1), 1.0, 0.0, after),
  }
}

pub fn laid(second: Int, number: LayerNumber) -> Crossing {
  sweep_at(second, :paving(number), :paving(number))
}

pub fn rolled(second: Int, before: Int = 120_000, after: Int = 120_000) -> Crossing {
  sweep_at(second, :rolling(before), :rolling(after))
}
