// A value for every meter of a road, kept as the runs over which it doesn't change.
import json { Json }

// A run has the meters from `from` up to, but not including, `to`.
pub data Run<T> { from: Size, to: Size, value: T }

pub fn Run.has(self, meter: Int) -> Bool { @from <= meter < @to }

pub type Runs<T: Equal + Copy + Owned> { pub readonly all: List<Run<T>>, pub readonly length: Size }
  // The runs cover the road exactly: they start at 0, end at its length, and meet end to end.
  claim if @all.is_empty() {
    @length == 0
  } else {
    @all[0].from == 0 and @all[@all.size - 1].to == @length
  }
  claim every run in @all { run.from < run.to <= @length }
  claim every i in 1..@all.size { @all[i - 1].to == @all[i].from }
  // No meter is in two runs. That none is left out is claimed by `at`, because each claim here is
  // tested as a save is read, and a damaged one can have any number of meters.
  // allow(slow-guard): runs are marked by hand, so a saved road has only dozens of them.
  claim every later in 0..@all.size {
    every earlier in 0..later { @all[earlier].to <= @all[later].from }
  }
  // Neighbors with the same value are one run.
  claim every i in 1..@all.size { @all[i - 1].value != @all[i].value }

pub Run<T: Json> is Json
pub Runs<T: Json + Equal + Copy + Owned> is Json

pub fn Runs.new<T: Equal + Copy + Owned>() -> Runs<T> { Runs { all: [], length: 0 } }

pub fn Runs.at(self, meter: Int) -> T? {
  claim (result is not none) == (0 <= meter < @length)
  claim (result is not none) == any run in @all { run.from <= meter < run.to }
  claim every run in @all {
    if run.from <= meter < run.to { result == some(run.value) }
  }

  for i, run in @all {
    invariant meter < 0 or i == 0 or @all[i - 1].to <= meter

    if run.from <= meter < run.to { return run.value }
  }

  none
}

pub fn Runs.touching(self, from: Size, to: Size) -> List<Run<T>> {
  @all.filter(run => run.from < to and from < run.to)
}

pub fn Runs.values_between(self, from: Size, to: Size) -> List<T> {
  require from < to

  claim every meter in from..min(to, @length) {
    any value in result { @at(meter) == some(value) }
  }

  claim every value in result {
    any meter in from..to { @at(meter) == some(value) }
  }

  prove every run in @touching(from, to) { @at(max(run.from, from)) == some(run.value) }
  @touching(from, to).map(run => run.value)
}

pub proof fn Runs.changes_unless_one_run(self, from: Size, to: Size) {
  claim if from < to <= @length and @touching(from, to).size != 1 {
    any meter in from..to { @at(meter) != @at(from) }
  }

  if from < to <= @length and @all.find_where(run => run.has(from)) is some(i) {
    if @all[i].to < to {
      prove @at(@all[i + 1].from) != @at(from)
    } else {
      prove every j in 0..@all.size { (@all[j].from < to and from < @all[j].to) == (j == i) }
      prove @touching(from, to).size == 1
    }
  }
}

// Carries the road on as far as `to`. It does nothing if the road is already that long.
pub fn Runs.extend(edit self, to: Size, value: T) {
  claim @length == max(old @length, to)
  claim every meter in 0..old @length { @at(meter) == old @at(meter) }
  claim every meter in (old @length)..to { @at(meter) == some(value) }

  if to <= @length { return }
  last = @all.size - 1
  if last >= 0 and @all[last].value == value {
    @all[last].to = to
  } else {
    @all.push(Run { from: @length, to, value })
  }

  @length = to
}

// Gives each meter a new value, and joins the neighbors that come out the same.
pub fn Runs.map<T: Equal + Copy + Owned, U: Equal + Copy + Owned>(
  self,
  convert: pure fn(T) -> U,
) -> Runs<U> {
  claim result.length == @length
  claim every meter in 0..@length {
    @at(meter) is some(value) and result.at(meter) == some(convert(value))
  }

  var converted = Runs<U>.new()
  for i, run in @all {
    invariant converted.length == if i == 0 { 0 } else { @all[i - 1].to }
    invariant every meter in 0..converted.length {
      @at(meter) is some(value) and converted.at(meter) == some(convert(value))
    }

    converted.extend(run.to, convert(run.value))
  }

  converted
}
