// Where the word "Start" goes in the drawing of her line, in the drawing's own units.
import ./frame { height, width }

pub type Spot = (F64, F64)

// These allow for a wide font.
const half_width = 18.0
const half_height = 7.0

// The stroke that the north arrow's text lies along.
const north_arrow: List<Spot> = [(width - 25.0, 16.0), (width - 11.0, 16.0)]

// Steps to the right and down from the start, with the neatest first.
const directions: List<Spot> = [
  (0.0, 1.0), (0.0, -1.0), (1.0, 0.0), (-1.0, 0.0), (0.5, 1.0), (-0.5, 1.0), (0.5, -1.0),
  (-0.5, -1.0), (1.0, 0.5), (-1.0, 0.5), (1.0, -0.5), (-1.0, -0.5), (1.0, 1.0), (-1.0, 1.0),
  (1.0, -1.0), (-1.0, -1.0),
]

// Whether any step of the line comes within `room` of the word's box, when that's at `middle`.
fn touches(line: [Spot], middle: Spot, room: F64) -> Bool {
  (across, down) = (half_width + room, half_height + room)
  for i in 1..line.size {
    (x1, y1) = (line[i - 1].0 - middle.0, line[i - 1].1 - middle.1)
    (x2, y2) = (line[i].0 - middle.0, line[i].1 - middle.1)
    if min(x1, x2) > across or max(x1, x2) < -across { continue }
    if min(y1, y2) > down or max(y1, y2) < -down { continue }

    // A slanting step misses the box just if all four corners are on one side of it.
    if (x1 * y2 - x2 * y1).abs() <= across * (y2 - y1).abs() + down * (x2 - x1).abs() {
      return true
    }
  }

  false
}

fn moved_into_drawing(x: F64, y: F64) -> Spot {
  (x.clamp(half_width, width - half_width), y.clamp(half_height, height - half_height))
}

// The middle of the word. Its first choice is the side that's away from the drawing's middle, and
// it stays there if her line is on every side.
pub fn middle(line: [Spot]) -> Spot {
  (x, y) = line[0]
  outward = if y < height / 2.0 { -1.0 } else { 1.0 }
  choices = [11.0, 17.0, 23.0].flat_map(gap => directions.map(((right, down)) => {
    moved_into_drawing(x + right * (half_width + gap), y + outward * down * (half_height + gap))
  }))

  // A part that she's picking is drawn 18 wide, and the rest of her line 8.
  for room in [10.0, 5.0] {
    for choice in choices {
      if not touches(north_arrow, choice, 7.0) and not touches(line, choice, room) { return choice }
    }
  }

  choices[0]
}
