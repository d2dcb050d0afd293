// Distances along the strip.

const spacings = [1, 2, 5, 10, 20, 50, 100, 200, 500, 1000, 2000, 5000, 10_000]

fn spacing(length: Size) -> Int { spacings.first_where(gap => length <= gap * 8) else 20_000 }

// Round distances to number on the ruler. The two ends have labels of their own.
pub fn ticks(length: Size) -> List<Int> {
  gap = spacing(length)
  List.filled_by(max(length - 1, 0) / gap, i => (i + 1) * gap)
}

expect ticks(800) == [100, 200, 300, 400, 500, 600, 700]
expect ticks(2350) == [500, 1000, 1500, 2000]
expect ticks(1).is_empty()

// The distance at a fraction of the strip's width. It's rounded, since a hand isn't exact, but the
// far end can be reached even if it isn't a round number.
pub fn distance_at(fraction: F64, length: Size) -> Int {
  claim 0 <= result <= length

  grain = max(spacing(length) / 20, 1)
  exact = (fraction * F64(length)).round().to_int_clamped(0, length)
  if length - exact <= grain / 2 { return length }
  (exact + grain / 2) / grain * grain
}

expect distance_at(0.452, 800) == 360
expect distance_at(-0.2, 800) == 0
expect distance_at(0.999, 2351) == 2351
