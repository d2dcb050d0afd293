// Where the bars of one lane go, so that a short one can still be pressed.

// Any unit will do, if the lane's length and the least width are in it too.
pub data Bar { left: Size, right: Size }

pub fn Bar.width(self) -> Int { @right - @left }

// Widens each bar that's under `least` about its middle. It takes the room from blank road, or from
// a neighbor that has more than `least`.
pub fn widened(exact: [Bar], length: Size, least: Size) -> List<Bar> {
  claim result.size == exact.size

  var bars: List<Bar> = copy exact
  for i in 0..exact.size {
    bar = copy bars[i]
    if bar.width() >= least { continue }

    has_next = i + 1 < bars.size
    floor: Int = if i > 0 { min(bars[i - 1].right, bars[i - 1].left + least) } else { 0 }
    ceiling: Int = if has_next { max(bars[i + 1].left, bars[i + 1].right - least) } else { length }
    width = min(least, ceiling - floor)
    left = (bar.left - (width - bar.width()) / 2).clamp(floor, ceiling - width)
    bars[i] = Bar { left, right: left + width }
    if i > 0 { bars[i - 1].right = min(bars[i - 1].right, left) }
    if has_next { bars[i + 1].left = max(bars[i + 1].left, left + width) }
  }

  bars
}
