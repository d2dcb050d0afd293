// Reads her line from a GeoJSON or GPX file.
import json { Node }
import ./line { Line, Refusal }
import ./place { Place, place_at }
import ./tags { Attributes }

type Parts = List<List<Place>>

pub fn line_in(file: [u8]) -> Line fails Refusal {
  contents = (file.strip_prefix("\u{FEFF}") else file).trim()

  // A large picture that's chosen by mistake would take many seconds to decode as text.
  is_xml = contents.starts_with("<")
  if not is_xml and not contents.starts_with("\{") { fail Refusal.unreadable }

  // Names are ignored, so it doesn't matter if an older encoding has garbled one.
  text = contents.utf8_lossy()
  parts = (if is_xml { gpx_parts(text) } else { geojson_parts(text) }) catch e {
    fail match e {
      Refusal(refusal) => refusal
      else => Refusal.unreadable
    }
  }

  line.joined(parts)
}

fn checked_place(longitude: F64?, latitude: F64?) -> Place {
  (some(east), some(north)) = (longitude, latitude) else fail Refusal.impossible_place
  place_at(east, north) else fail Refusal.impossible_place
}

fn geojson_parts(text: Str) -> Parts {
  // Labels are ignored too, even one that's given twice.
  document = json.parse_with(text, json.Options { allow_duplicates: true, keep_deeper_raw: true })
  if document.at("type").as_text() != "FeatureCollection" { return parts_in(document.root()) }
  var parts = Parts()
  for feature in document.at("features").items() { parts.append(parts_in(feature)) }
  parts
}

// `object` is a feature, or a bare geometry.
fn parts_in(object: Node) -> Parts {
  geometry = if object.at("type").as_text() == "Feature" { object.at("geometry") } else { object }
  var parts = Parts()
  match geometry.at("type").as_text() {
    some("LineString") => parts.push(places_in(geometry.at("coordinates")))
    some("MultiLineString") => for positions in geometry.at("coordinates").items() {
      parts.push(places_in(positions))
    }
    else => {}
  }

  parts
}

fn places_in(positions: Node) -> List<Place> {
  var places = List<Place>()
  for position in positions.items() {
    places.push(checked_place(position.item(0).as_float(), position.item(1).as_float()))
  }

  places
}

fn degrees(attributes: Attributes, name: Str) -> F64? {
  (try attributes.get(name)).trim().to_float()
}

// An element counts only in its own place, so that nothing in an extension is taken for a point.
fn gpx_parts(text: Str) -> Parts {
  var parts = Parts()
  tags.each_element(text, (path, attributes) => match path {
    ["gpx", "trk", "trkseg"] | ["gpx", "rte"] => parts.push([])
    ["gpx", "trk", "trkseg", "trkpt"] | ["gpx", "rte", "rtept"] => parts[parts.size - 1].push(
      checked_place(degrees(attributes, "lon"), degrees(attributes, "lat"))
    )
    ["gpx", ..] => {}
    else => fail Refusal.unreadable
  })

  parts
}
