// Reads her line and its labels from a GeoJSON or GPX file.
import json { Node }
import ./her_labels { HerLabels, Property }
import ./line { Line, Refusal }
import ./place { Place, place_at }
import ./xml { Attributes }

type Parts = List<List<Place>>

pub data Opened { line: Line, labels: HerLabels }

// `features` has the properties of each feature that has some of these points.
data Found { parts: Parts = [], features: List<List<Property>> = [] }

pub fn line_in(file: [u8]) -> Opened fails Refusal {
  contents = (file.strip_prefix("\u{FEFF}") else file).trim()

  // A large picture that's chosen by mistake would take many seconds to decode as text.
  is_xml = contents.starts_with("<")
  if not is_xml and not contents.starts_with("\{") { fail Refusal.unreadable }

  found = (if is_xml { gpx_contents(contents) } else { geojson_contents(contents) }) catch e {
    fail match e {
      Refusal(refusal) => refusal
      else => Refusal.unreadable
    }
  }

  Opened { line: line.joined(found.parts), labels: HerLabels(found.features) }
}

fn checked_place(longitude: F64?, latitude: F64?) -> Place {
  (some(east), some(north)) = (longitude, latitude) else fail Refusal.impossible_place
  place_at(east, north) else fail Refusal.impossible_place
}

// A label that's given twice, or garbled by an older encoding, doesn't spoil the file.
fn geojson_contents(contents: [u8]) -> Found {
  options = json.Options { allow_duplicates: true, keep_deeper_raw: true }
  text = contents.utf8_lossy()
  document = json.parse_with(text, options)
  is_garbled = text.bytes != contents or json.has_lone_surrogate(text)
  var found = Found {}
  if document.at("type").as_text() == "FeatureCollection" {
    for feature in document.at("features").items() { found.add(feature, is_garbled) }
  } else {
    found.add(document.root(), is_garbled)
  }

  found
}

// `object` is a feature, or a bare geometry.
fn Found.add(edit self, object: Node, is_garbled: Bool) {
  is_feature = object.at("type").as_text() == "Feature"
  parts = parts_in(if is_feature { object.at("geometry") } else { object })
  if parts.all(part => part.is_empty()) { return }
  @parts.append(parts)
  @features.push(if is_feature { properties_in(object, is_garbled) } else { [] })
}

fn properties_in(feature: Node, is_garbled: Bool) -> List<Property> {
  members = feature.at("properties").as_object() else return []
  members.map(member => {
    key: Text = member.name
    (:text(value) | :number(value)) = member.value.value() else return Property { key, value: none }

    // What couldn't be decoded has become U+FFFD, so it's no longer the label that she had.
    is_changed = is_garbled and "{key}{value}".contains("\u{FFFD}")
    Property { key, value: if is_changed { none } else { Text(value) } }
  })
}

fn parts_in(geometry: Node) -> Parts {
  var parts = Parts()
  match geometry.at("type").as_text() {
    some("LineString") => parts.push(places_in(geometry.at("coordinates")))
    some("MultiLineString") => for positions in geometry.at("coordinates").items() {
      parts.push(places_in(positions))
    }
    else => {}
  }

  parts
}

fn places_in(positions: Node) -> List<Place> {
  var places = List<Place>()
  for position in positions.items() {
    places.push(checked_place(position.item(0).as_float(), position.item(1).as_float()))
  }

  places
}

fn degrees(attributes: Attributes, name: Str) -> F64? {
  (try attributes.get(name)).trim().to_float()
}

// An element counts only in its own place, so that nothing in an extension is taken for a point.
// Names are ignored, so it doesn't matter if an older encoding has garbled one.
fn gpx_contents(contents: [u8]) -> Found {
  var parts = Parts()
  xml.each_element(contents.utf8_lossy(), (path, attributes) => match path {
    ["gpx", "trk", "trkseg"] | ["gpx", "rte"] => parts.push([])
    ["gpx", "trk", "trkseg", "trkpt"] | ["gpx", "rte", "rtept"] => parts[parts.size - 1].push(
      checked_place(degrees(attributes, "lon"), degrees(attributes, "lat"))
    )
    ["gpx", ..] => {}
    else => fail Refusal.unreadable
  })

  Found { parts }
}
