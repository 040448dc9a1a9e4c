// The charted reefs, in the order that they're played. The shapes were drawn by hand, and a search
// placed the first corals and the marks so that few orders of currents work.
import ./chart { Chart }
import ./deep
import ./drop_off
import ./flats
import ./lagoon

pub const charts: List<Chart> = lagoon.charts + flats.charts + drop_off.charts + deep.charts

// The zones share the charts equally.
pub const zone_names: List<Text> = ["The Lagoon", "The Flats", "The Drop-off", "The Deep"]
pub const zone_size = 6
