// A straight piece of a machine's path.
import ./geometry { Point, Vector }
import ./report { Report }

pub data Leg {
  reports: List<Report>,  // All that were made along it, in order.
  heading: Vector,        // The drum or screed is square to this.
  entry: Vector,          // The heading that it turned from, or its own after a stop or a reversal.
} where reports.size >= 2

pub fn Leg.start(self) -> Point { @reports[0].position }

pub fn Leg.end(self) -> Point { @reports[@reports.size - 1].position }
