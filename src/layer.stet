// A layer of asphalt, and the rolling that its mix needs.
import ./units { Millidegrees }

// Layers are numbered from the bottom up.
pub type LayerNumber = Int where 1 <= it <= 100

// `cooling_time` is the longest that the layer can stay hot. A hot reading after that is of other
// asphalt, as when a drum overlaps yesterday's lane while its sensor is over today's.
pub data Layer {
  required_passes: Int,
  min_temperature: Millidegrees,
  max_temperature: Millidegrees,
  cooling_time: Duration,
}
