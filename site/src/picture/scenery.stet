// Where things go in the picture of a road. Everything here is in the picture's own units.
import random
import ../rules/runs { Run }

pub const height = 180.0

pub data Band { left: F64, right: F64 }
pub data Spot { x: F64, y: F64, size: F64, tone: Int }

pub fn Band.width(self) -> F64 { @right - @left }
pub fn Band.middle(self) -> F64 { (@left + @right) / 2.0 }

// `scale` is how many of the picture's units there are to a meter.
pub fn band_of<T>(run: Run<T>, scale: F64) -> Band {
  Band { left: F64(run.from) * scale, right: F64(run.to) * scale }
}

// The road only bends a little, so that a distance across the picture is a distance along it.
pub fn road_y(x: F64) -> F64 {
  height / 2.0 + 9.0 * (x / 130.0).sin() + 3.0 * (x / 47.0).sin()
}

fn point(x: F64, y: F64) -> Text { "{x.to_fixed(1)},{y.to_fixed(1)}" }

pub fn Band.road_points(self) -> Text {
  steps = count_for(@width(), 8.0)
  List
    .filled_by(steps + 1, step => {
      x = @left + @width() * F64(step) / F64(steps)
      point(x, road_y(x))
    })
    .join(" ")
}

// A stream winds from top to bottom, and is straight where it meets the road at `x`.
pub fn stream_points(x: F64) -> Text {
  List
    .filled_by(41, step => {
      offset = F64(step - 20) * 6.0
      sway = min(offset.abs() / 4.0, 13.0) * (offset / 21.0 + x).sin()
      point(x + sway, road_y(x) + offset)
    })
    .join(" ")
}

fn count_for(extent: F64, spacing: F64) -> Int { (extent / spacing).ceil().to_int_clamped(1, 1000) }

// Covers a band with a loose grid of spots, which are in the same places each time.
pub fn Band.scatter(self, spacing: F64) -> List<Spot> {
  (columns, rows) = (count_for(@width(), spacing), count_for(height, spacing))
  var rng = random.new(columns)
  var spots = List<Spot>()
  for row in 0..rows {
    for column in 0..columns {
      x = @left + (F64(column) + 0.15 + 0.7 * rng.float()) * @width() / F64(columns)
      y = (F64(row) + 0.15 + 0.7 * rng.float()) * height / F64(rows)
      spots.push(Spot { x, y, size: spacing * (0.55 + 0.3 * rng.float()), tone: rng.below(4) })
    }
  }

  rng.shuffle(edit spots)
  spots
}

pub fn Spot.distance_from_road(self) -> F64 { (@y - road_y(@x)).abs() }

// Spots that hide the road, but leave a stream to be seen on either side of it.
pub fn Band.clump(self, spacing: F64) -> List<Spot> {
  @scatter(spacing).filter(spot => {
    depth = min(spot.x - @left, @right - spot.x)
    spot.distance_from_road() < min(20.0 + depth * 0.7, 42.0) + F64(spot.tone) * 3.0
  })
}
