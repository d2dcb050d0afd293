import ./answers { Surface, Water }
import ./helpers { mark, properties, survey_of }
import ./survey { Mark }

// A label that's listed as hers has a star, and a stretch that's a guess ends in a question mark.
fn outline(hers: HerLabels, marks: [Mark]) -> List<Text> {
  of(survey_of(100, [mark(0, 100, :way(:track))] + marks), hers).map(stretch => {
    labels = stretch.value.labels.map((key, value) => {
      star = if stretch.value.reason(key) == "It was on your line." { "*" } else { "" }
      "{star}{key}={value}"
    })

    "{stretch.from}-{stretch.to} {labels.join(" ")}{if stretch.value.is_guess { " ?" } else { "" }}"
  })
}

fn had(written: Str) -> HerLabels { HerLabels([properties(written)]) }

test "her labels follow the guide's in the file's order, and the guide's value stands" {
  expect outline(had("ref=12 surface=asphalt highway=path name=A"), [mark(0, 40, :surface(:paved))])
    == [
      "0-40 highway=track surface=paved *ref=12 *name=A",
      "40-100 highway=track *ref=12 *surface=asphalt *name=A",
    ]
}

test "a label that she and the guide both give is listed once, as the guide's" {
  expect outline(had("name=A surface=paved highway=track"), [mark(0, 100, :surface(:paved))])
    == ["0-100 highway=track surface=paved *name=A"]
}

test "a hidden stretch doesn't get her surface, bridge or ford" {
  expect outline(had("surface=dirt bridge=yes ford=no name=A"), [mark(40, 100, :sight(:cloud))])
    == [
      "0-40 highway=track *surface=dirt *bridge=yes *ford=no *name=A",
      "40-100 highway=track fixme=not visible, line is a guess *name=A ?",
    ]
}

test "neighbors that her labels make identical are joined, whichever comes first" {
  (from, to) = each((0, 40), (40, 60), (60, 100))
  expect outline(had("name=A surface=paved"), [mark(from, to, :surface(:paved))])
    == ["0-100 highway=track *name=A *surface=paved"]
  expect outline(had("layer=1 bridge=yes"), [mark(from, to, :water(:bridge))])
    == ["0-100 highway=track *layer=1 *bridge=yes"]
}

test "her own fixme doesn't make a guess, and doesn't hide one" {
  hers = HerLabels([[her_labels.Property { key: "fixme", value: "not visible, line is a guess" }]])
  expect outline(hers, []) == ["0-100 highway=track *fixme=not visible, line is a guess"]
  expect outline(hers, [mark(40, 60, :sight(:trees))])
    == ["0-100 highway=track *fixme=not visible, line is a guess ?"]
}

// The guide gives none of these stretches a fixme of its own.
test "which of her answers take off which fixme" {
  (fixme, by_surface, by_crossing) = each(
    ("not visible, line is a guess", true, true),
    ("not visible, line and water crossing are guesses", true, true),
    ("water crossing, type unknown", false, true),
    ("not visible, line is a guess ", false, false),
    ("Water crossing, type unknown", false, false),
    ("not visible", false, false),
  )
  hers = HerLabels([[her_labels.Property { key: "fixme", value: fixme }]])
  for surface in Surface.all {
    for water in [Water.bridge, :ford, :culvert, :dry] {
      [only] = outline(hers, [mark(0, 100, :surface(surface)), mark(0, 100, :water(water))])
        else panic("the road is the same all along")
      is_off = (by_surface and surface != :unsure) or (by_crossing and water != :dry)
      expect only.contains("fixme") == not is_off
    }
  }
}

// The road is a track, and its first half is paved.
fn changed(features: [Str]) -> List<Text> {
  hers = HerLabels(features.map(properties))
  survey = survey_of(100, [mark(0, 100, :way(:track)), mark(0, 50, :surface(:paved))])
  changed_keys(of(survey, hers), hers)
}

test changed {
  ["name=A highway=track surface=paved"]   => []
  ["surface=dirt lit name=A highway=path"] => ["surface", "lit", "highway"]
  ["highway=track surface=paved", ""]      => ["surface"]
  ["highway=track", "highway=path"]        => ["highway"]
  ["highway=track", "highway"]             => ["highway"]
  ["name=A name=B ref=1 ref=1"]            => ["name"]
}
