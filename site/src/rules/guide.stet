// The sample labeling guide, which turns what was seen into labels in OpenStreetMap's style.
import ./answers { Answer, Seen, Way }

pub table Label    | key: Str  | value: Str                     | reason: Str {
  minor_road       | "highway" | "unclassified"                 | "It means a minor road, and not an unknown one."
  street           | "highway" | "residential"                  | "A street that serves the homes along it."
  track            | "highway" | "track"                        | "Wide enough for a vehicle, and leads to fields or forest."
  path             | "highway" | "path"                         | "Too narrow for a car."
  unknown_way      | "highway" | "road"                         | "A stand-in until someone knows what kind of way it is."
  paved            | "surface" | "paved"                        | "You saw a sealed surface."
  unpaved          | "surface" | "unpaved"                      | "You saw earth, sand or gravel."
  bridge           | "bridge"  | "yes"                          | "You saw a deck over the water."
  above            | "layer"   | "1"                            | "Says that the bridge is above the stream."
  ford             | "ford"    | "yes"                          | "You saw the way go through the water, so rain may close it."
  guessed_line     | "fixme"   | "not visible, line is a guess" | "Warns the next mapper that you couldn’t see this part."
  guessed_crossing | "fixme"   | "water crossing, type unknown" | "You couldn’t tell how it crosses, so it gets neither bridge nor ford."
  guessed_both     | "fixme"   | "not visible, line and water crossing are guesses" | "A crossing that you couldn’t see gets neither bridge nor ford."
}

pub fn Label.text(self) -> Text { "{@key}={@value}" }

// The claims below pick out labels by their keys, so a key that's wrong here would slip past them.
claim every label: Label {
  (label.key == "highway") == (label is :minor_road | :street | :track | :path | :unknown_way)
    and (label.key == "surface") == (label is :paved | :unpaved)
    and (label.key == "bridge") == (label == :bridge)
    and (label.key == "ford") == (label == :ford)
    and (label.key == "fixme") == (label is :guessed_line | :guessed_crossing | :guessed_both)
}

// Different labels read differently, so stretches that aren't joined never look alike.
claim every a: Label {
  every b: Label { a == b or a.key != b.key or a.value != b.value }
}

pub fn is_guess(given: [Label]) -> Bool {
  given.any(label => label.key == "fixme" or label == :unknown_way)
}

table highway_label(way: Way) -> Label {
  :road   => :minor_road
  :street => :street
  :track  => :track
  :path   => :path
  :unsure => :unknown_way
}

pub fn labels(seen: Seen) -> List<Label> {
  spec is_visible = seen.sight == :clear
  claim result.has(:minor_road) == (seen.way == :road)
  claim result.has(:street) == (seen.way == :street)
  claim result.has(:track) == (seen.way == :track)
  claim result.has(:path) == (seen.way == :path)
  claim result.has(:unknown_way) == (seen.way == :unsure)
  claim result.has(:paved) == (is_visible and seen.surface == :paved)
  claim result.has(:unpaved) == (is_visible and seen.surface == :unpaved)
  claim result.has(:bridge) == (is_visible and seen.water == :bridge)
  claim result.has(:above) == result.has(:bridge)
  claim result.has(:ford) == (is_visible and seen.water == :ford)
  claim result.any(label => label.key == "fixme") == (not is_visible or seen.water == :unsure)
  claim result.has(:guessed_line) == (not is_visible and seen.water == :dry)
  claim result.has(:guessed_crossing) == (is_visible and seen.water == :unsure)
  claim result.has(:guessed_both) == (not is_visible and seen.water != :dry)

  // A map editor keeps one value for each key, so a second would be lost in the paste.
  claim every later in 0..result.size {
    every earlier in 0..later { result[earlier].key != result[later].key }
  }

  var found: List<Label> = [highway_label(seen.way)]
  if seen.sight != :clear {
    found.push(if seen.water == :dry { :guessed_line } else { :guessed_both })
    return found
  }

  match seen.surface {
    :paved => found.push(:paved)
    :unpaved => found.push(:unpaved)
    :unsure => {}
  }

  match seen.water {
    :bridge => found.extend([:bridge, :above])
    :ford => found.push(:ford)
    :unsure => found.push(:guessed_crossing)
    // A culvert is labeled on the stream, and not on the road over it.
    :culvert | :dry => {}
  }

  found
}

// The labels that one answer brings by itself.
pub fn labels_from(answer: Answer) -> List<Label> {
  labels(Seen {}.answered(answer)).filter(label => answer is :way(_) or label != :unknown_way)
}
