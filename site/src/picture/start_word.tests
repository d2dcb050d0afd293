test "the word is on the side that's away from the middle, if that's clear" {
  expect middle([(34.0, 200.0), (226.0, 200.0)]) == (34.0, 218.0)
  expect middle([(34.0, 100.0), (226.0, 100.0)]) == (34.0, 82.0)
}

test "where her line is in its way, the word goes to the other side, or else to the right" {
  expect middle([(130.0, 100.0), (130.0, 34.0)]) == (130.0, 118.0)
  expect middle([(130.0, 100.0), (130.0, 34.0), (130.0, 266.0)]) == (159.0, 100.0)
}

test "the word keeps inside the drawing, and off the north arrow" {
  expect middle([(226.0, 100.0), (226.0, 34.0), (226.0, 266.0)]) == (197.0, 100.0)
  expect middle([(226.0, 34.0), (34.0, 34.0)]) == (226.0, 52.0)
}

test "the word is moved in from the edge, if that's the only room" {
  expect middle([(34.0, 224.0), (173.0, 100.0), (35.0, 262.0)]) == (18.0, 194.0)
}

test "where her line is on every side, the word stays by its start" {
  zigzag = List.filled_by(40, i => (if i % 2 == 0 { 34.0 } else { 226.0 }, 34.0 + F64(i) * 5.0))
  expect middle([(130.0, 100.0)] + zigzag) == (130.0, 82.0)
}

type Across = Int where 34 <= it <= 226
type Down = Int where 34 <= it <= 266

test "a line with one bend always leaves room for the word" (
  start: (Across, Down),
  bend: (Across, Down),
  end: (Across, Down),
) {
  line = [start, bend, end].map(((x, y)) => (F64(x), F64(y)))
  (word_x, word_y) = middle(line)
  for i in 1..line.size {
    for step in 0..=300 {
      share = F64(step) / 300.0
      x = line[i - 1].0 + (line[i].0 - line[i - 1].0) * share
      y = line[i - 1].1 + (line[i].1 - line[i - 1].1) * share
      expect (x - word_x).abs() > 22.0 or (y - word_y).abs() > 11.0
    }
  }
}
