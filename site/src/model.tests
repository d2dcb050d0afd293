// A whole session on her own road, beside a plain model that keeps four words for each meter. The
// proofs stop at the rules, so this is what checks that the page hands them the right things and
// shows what they give. The model is written from README.md, and shares no code with the page.
import json
import random { Rng }
import test_tabs { BrowserTab, css }
import ./rules/helpers { feature_of, line_string, meters_per_degree }
import ./steps {
  downloaded, fill_in, lane, mark, named_keys, open_at, open_file, visit_stretches,
  wait_for_warnings_to_go,
}

table Topic | step: Str    | question: Str              | blank: Str {
  way       | "1. Kind"    | "What kind of way is it?"  | "Can’t tell"
  sight     | "2. Hidden"  | "Does it vanish anywhere?" | "In plain view"
  surface   | "3. Surface" | "What is the surface?"     | "Can’t tell"
  water     | "4. Water"   | "Does it cross any water?" | "No water"
}

table choices(topic: Topic) -> List<Text> {
  :way     => ["Road", "Street", "Track", "Path", "Can’t tell"]
  :sight   => ["Trees", "Cloud", "Shadow", "In plain view"]
  :surface => ["Paved", "Unpaved", "Can’t tell"]
  :water   => ["Bridge", "Ford", "Culvert", "Guess", "No water"]
}

// The answer to each question, in the order that they're asked.
type Meter = List<Text>

data Part { from: Int, to: Int, text: Text }

fn Part.extent(self) -> Text { "{@from}–{@to} m" }

fn blank_meter() -> Meter { Topic.all.map(topic => "{topic.blank}") }

fn parts(texts: [Text]) -> List<Part> {
  var found = List<Part>()
  for at, text in texts {
    if at > 0 and texts[at - 1] == text {
      found[found.size - 1].to = at + 1
    } else {
      found.push(Part { from: at, to: at + 1, text })
    }
  }

  found
}

fn labels(meter: Meter) -> Text {
  [way, sight, surface, water] = meter[..] else panic("there are four questions")
  var text: Text = match way {
    "Road" => "highway=unclassified"
    "Street" => "highway=residential"
    "Track" => "highway=track"
    "Path" => "highway=path"
    else => "highway=road"
  }

  if sight != "In plain view" {
    if water == "No water" { return "{text}\nfixme=not visible, line is a guess" }
    return "{text}\nfixme=not visible, line and water crossing are guesses"
  }

  if surface == "Paved" { text += "\nsurface=paved" }
  if surface == "Unpaved" { text += "\nsurface=unpaved" }
  if water == "Bridge" { text += "\nbridge=yes\nlayer=1" }
  if water == "Ford" { text += "\nford=yes" }
  if water == "Guess" { text += "\nfixme=water crossing, type unknown" }
  text
}

// Her line's labels, each as "key=value".
type Line = List<Text>

fn key_of(label: Str) -> Text { label.cut('=').0 }

fn guides(meter: Meter) -> List<Text> { labels(meter).lines().map(label => Text(label)) }

// The last is her own, and the rest are the guide's.
const fixmes: List<Text> = [
  "fixme=not visible, line is a guess",
  "fixme=not visible, line and water crossing are guesses",
  "fixme=water crossing, type unknown",
  "fixme=not visible, ask at the mill",
]

fn settles(meter: Meter, label: Str) -> Bool {
  if meter[1] != "In plain view" { return false }
  if meter[3] is "Bridge" | "Ford" | "Culvert" { return fixmes[..3].has(label) }
  meter[2] is "Paved" | "Unpaved" and fixmes[..2].has(label)
}

fn with_hers(meter: Meter, line: Line) -> List<Text> {
  var taken = guides(meter).map(key_of)
  if meter[1] != "In plain view" { taken.push("surface") }
  if meter[1] != "In plain view" or meter[3] != "No water" {
    taken.extend(["bridge", "ford"])
    if line.map(key_of).has("bridge") { taken.push("layer") }
  }

  guides(meter) + line.filter(label => not taken.has(key_of(label)) and not settles(meter, label))
}

fn listing(road: [Meter], line: Line?) -> List<Part> {
  hers = line else []
  parts(road.map(meter => with_hers(meter, hers).sorted().join("\n"))).map(part => {
    meters = road[part.from..part.to]
    first = guides(meters[0]).filter(label => meters.all(meter => guides(meter).has(label)))
    rest = hers.filter(label => with_hers(meters[0], hers).has(label) and not first.has(label))
    Part { ..part, text: (first + rest).join("\n") }
  })
}

// Most of these are labels that the guide gives too.
fn any_line(edit rng: Rng) -> Line {
  all: List<Text> = [
    "name=Mill Lane",
    "highway=track",
    "surface=paved",
    "bridge=yes",
    "layer=1",
    "ford=yes",
    fixmes[rng.below(fixmes.size)],
  ]
  rng.sample(all, 5)
}

fn as_json(labels: Str) -> Text {
  `{"` + labels.replace("=", `":"`).replace("\n", `","`) + `"}`
}

fn marks(road: [Meter], topic: Topic) -> List<Part> {
  parts(road.map(meter => meter[Int(topic)])).filter(part => part.text != topic.blank)
}

fn paint(edit road: List<Meter>, topic: Topic, part: Part) {
  for at in part.from..part.to { road[at][Int(topic)] = part.text }
}

fn any_part(edit rng: Rng, topic: Topic, length: Int) -> Part {
  from = rng.below(length)
  text = rng.choice(choices(topic)) else panic("every question has answers")
  Part { from, to: from + 1 + rng.below(length - from), text }
}

// Her line runs east along the equator, and has a point 0.2 m past its third meter.
fn longitude(meters: F64) -> F64 { meters / meters_per_degree }

fn open_line(tab: BrowserTab, length: Int, line: Line) {
  points = [0.0, 3.2, F64(length)].map(meters => (longitude(meters), 0.0))
  tab.click("The road")
  open_file(tab, feature_of(as_json(line.join("\n")), line_string(json.encode(points))))
}

fn piece(part: Part, length: Int) -> Text {
  var points = List<(F64, F64)>()
  for at in part.from..=part.to {
    if at == 3 {
      points.push((longitude(3.2), 0.0))
    } else if at == 0 or at == length {
      points.push((longitude(F64(at)), 0.0))
    } else if at == part.from or at == part.to {
      points.push((longitude(F64(at)).round_to(7), 0.0))
    }
  }

  "{json.encode(points)} {as_json(part.text)}"
}

type Change =
  | add
  | move
  | remove
  | correct
  | resize
  | open_line
  | remove_line
  | clear
  | go_on_plainly

// Makes one change, both on the page and in the model. The last two leave the model as it was.
fn make(change: Change, tab: BrowserTab, edit road: List<Meter>, edit line: Line?, edit rng: Rng) {
  topic = Topic.all[rng.below(4)]
  part = any_part(edit rng, topic, road.size)
  match change {
    :add => {
      tab.click(topic.step)
      mark(tab, part.text, part.from, part.to)
      paint(edit road, topic, part)
    }
    :move | :remove => if rng.choice(marks(road, topic)) is some(opened) {
      tab.click("{opened.text}, {opened.extent()}")
      paint(edit road, topic, Part { ..opened, text: topic.blank })
      if change == :remove {
        tab.click("Remove")
      } else {
        fill_in(tab, part.text, part.from, part.to)
        tab.click("Save change")
        paint(edit road, topic, part)
      }
    }
    :correct => {
      listed = listing(road, line)
      (index, before) = (rng.below(listed.size), copy road)
      tab.click("Your labels")
      tab.click("Correct stretch {index + 1}")
      for asked in rng.sample(Topic.all, 2) {
        text = any_part(edit rng, asked, road.size).text
        tab.type(asked.question, text)
        paint(edit road, asked, Part { ..listed[index], text })
      }

      tab.click(if road == before { "Cancel" } else { "Save correction" })
    }
    :resize | :open_line => {
      length = 6 + rng.below(10)

      // Her lines have the same points just if they have the same length.
      is_another_line = if line is none { change == :open_line } else { length != road.size }
      wait_for_warnings_to_go()

      // While a line is open, only another line can change the length.
      if line is not none or change == :open_line {
        opened = any_line(edit rng)
        open_line(tab, length, opened)
        line = opened
      } else {
        tab.click("The road")
        tab.type("Length in meters", "{length}")
        tab.press("tab")
      }

      road = List.filled_by(length, at => road.get(at) else blank_meter())
      expect tab.has_text(css("main"), "Check them against this line")
        == (is_another_line and road.any(meter => meter != blank_meter()))
    }
    :remove_line => if line is not none {
      tab.click("The road")
      tab.click("Remove my line")
      line = none
    }
    :clear => {
      tab.click(topic.step)
      fill_in(tab, part.text, part.from, part.to)
      tab.click("Clear")
    }
    :go_on_plainly => for asked in [Topic.sight, :water] {
      tab.click(asked.step)
      tab.click(asked.blank)
      tab.click("Go on")
    }
  }
}

fn expect_shown(tab: BrowserTab, road: [Meter], line: Line?) {
  for topic in Topic.all {
    expect lane(tab, topic.name) == marks(road, topic).map(part => "{part.text} {part.extent()}")
  }

  listed = listing(road, line)
  expect visit_stretches(tab)
    == listed.map(part => "{part.extent()} {part.text.replace("\n", " ")}")
  guesses = listed.filter(
    part => road[part.from..part.to].map(labels)
      .any(text => text.contains("fixme") or text.contains("highway=road"))
  )
  expect tab.texts(css(".stretch.guessed h3")) == guesses.map(part => part.extent())
  expect tab.count(css(".piece.guessed")) == guesses.size

  var whole: Text = "Labels for Unnamed road. Distances are from the start, going toward the end."
  for i, part in listed { whole += "\n\nStretch {i + 1}: {part.extent()}\n{part.text}" }
  tab.click("Copy all stretches")
  expect tab.copied() == whole
  expect tab.is_visible("Download my line") == (line is not none)
  changed = (line else []).filter(label => listed.any(part => not part.text.lines().has(label)))
  expect named_keys(tab) == changed.map(key_of)
  if line is not none {
    expect downloaded(tab) == listed.map(part => piece(part, road.size))
  }
}

// A session takes about ten seconds, so only a few are tried. Widen the range to search further.
test "the page agrees with a plain list of meters" with test_tabs {
  set_time_limit(120s)
  tab = open_at("My road")
  tab.type("Length in meters", "12")
  tab.press("tab")
  var rng = random.new(each(0..4)), road = List.filled(12, blank_meter()), line: Line? = none
  for _ in 0..8 { make(:add, tab, edit road, edit line, edit rng) }
  var changes: List<Change> = Change.all + [:move, :move, :remove, :correct]
  rng.shuffle(edit changes)
  for change in changes {
    (before, line_before) = (copy road, copy line)
    make(change, tab, edit road, edit line, edit rng)
    expect_shown(tab, road, line)
    if (road != before or line != line_before) and rng.chance(0.3) {
      tab.click("Undo")
      expect_shown(tab, before, line_before)
      tab.click("Redo")
    }
  }

  tab.reload()
  expect_shown(tab, road, line)
}
