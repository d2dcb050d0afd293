fn outline(runs: Runs<Int>) -> List<Text> { runs.all.map(run => "{run.from}-{run.to}={run.value}") }

test "carrying on with the same value lengthens the last run" {
  var runs = Runs<Int>.new()
  runs.extend(10, 1)
  runs.extend(25, 1)
  runs.extend(30, 2)
  expect outline(runs) == ["0-25=1", "25-30=2"]
}

test "carrying on to a point that's already reached adds no empty run" {
  var runs = Runs<Int>.new()
  runs.extend(0, 7)
  runs.extend(10, 1)
  runs.extend(10, 2)
  runs.extend(4, 3)
  expect outline(runs) == ["0-10=1"]
}

test "the meter where two runs meet belongs to the later one" {
  var runs = Runs<Int>.new()
  runs.extend(10, 1)
  runs.extend(20, 2)
  expect runs.at(9) == 1 and runs.at(10) == 2
  expect runs.at(-1) is none and runs.at(20) is none
}

test "mapping joins neighbors that come out the same, and no others" {
  var runs = Runs<Int>.new()
  for i, value in [1, 3, 4, 5] { runs.extend(10 * (i + 1), value) }
  expect outline(runs.map(value => value % 2)) == ["0-20=1", "20-30=0", "30-40=1"]
}
