// The edges of each bar, in a lane that's 100 long and where a bar needs 12.
fn widen(edges: [(Int, Int)]) -> List<(Int, Int)> {
  widened(edges.map(((left, right)) => Bar { left, right }), 100, 12)
    .map(bar => (Int(bar.left), Int(bar.right)))
}

test widen {
  []                                      => []
  [(0, 12), (12, 100)]                    => [(0, 12), (12, 100)]
  [(49, 51)]                              => [(44, 56)]
  [(0, 1), (99, 100)]                     => [(0, 12), (88, 100)]
  [(0, 49), (49, 51), (51, 100)]          => [(0, 44), (44, 56), (56, 100)]
  [(0, 48), (49, 51)]                     => [(0, 44), (44, 56)]
  [(35, 49), (49, 51)]                    => [(35, 47), (47, 59)]
  [(0, 48), (48, 50), (50, 52), (52, 99)] => [(0, 38), (38, 50), (50, 62), (62, 99)]
  [(48, 50), (50, 52), (52, 54)]          => [(38, 50), (50, 52), (52, 64)]
}

type Extent = Int where 0 <= it <= 30

test "a bar stays on its own middle, covers no other, and is thin only where it's hemmed in" (
  parts: List<(Extent, Extent)>,
  last_gap: Extent,
) {
  var exact = List<Bar>(), end = 0
  for (gap, width) in parts {
    exact.push(Bar { left: end + gap, right: end + gap + width + 1 })
    end += gap + width + 1
  }

  bars = widened(exact, end + last_gap, 12)
  for i, bar in bars {
    expect bar.left * 2 <= exact[i].left + exact[i].right <= bar.right * 2
    expect min(exact[i].width(), 12) <= bar.width() <= max(exact[i].width(), 12)
    before = bars.get(i - 1) else Bar { left: 0, right: 0 }
    after = bars.get(i + 1) else Bar { left: end + last_gap, right: end + last_gap }
    expect before.right <= bar.left and bar.right <= after.left
    if bar.width() < 12 {
      expect before.right == bar.left and before.width() <= 12
      expect bar.right == after.left and after.width() <= 12
    }
  }
}
