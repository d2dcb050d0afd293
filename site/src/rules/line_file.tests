import ./helpers { feature_of, features_of, line_a, line_a_points, line_string, pairs }

// The file's points, or else the name of what's wrong with it.
fn reading(file: Str) -> Text {
  found = line_in(file) catch refusal { return refusal.name }
  json.encode(pairs(found.line.points))
}

fn feature(geometry: Str) -> Text { feature_of(`{"highway":"path","highway":"track"}`, geometry) }

fn collection(geometries: [Str]) -> Text { features_of(geometries.map(feature)) }

const point = `{"type":"Point","coordinates":[500,500]}`
const east = "[[30.06,-1.95,1400],[30.0645,-1.95,1410.5]]"
const north = "[[30.0645,-1.95,null],[30.0645,-1.9473]]"

test "a GeoJSON line may be bare or in features, whole or in parts, and among other things" {
  several = `{"type":"MultiLineString","coordinates":[` + "{east},[],{north}]}"
  area = `{"type":"Polygon","coordinates":[[[0,0],[1,0],[1,1],[0,0]]]}`
  for file in [
    line_string(line_a_points),
    "\u{FEFF}\n {line_string(line_a_points)}",
    several,
    feature(several),
    feature(line_string(line_a_points)),
    collection([point, line_string(east), "null", area, line_string(north)]),
  ] {
    expect line_in(file).line == line_a()
  }
}

test "a GPX line may be in segments and routes, and among other things" {
  expect line_in("""
    <?xml version="1.0" encoding="UTF-8"?>
    <gpx version="1.1" xmlns="http://www.topografix.com/GPX/1/1" xmlns:x="urn:x">
      <wpt lat="95" lon="0"><name>School &amp; well</name></wpt>
      <!-- <rte><rtept lat="1" lon="1"/></rte> -->
      <rte>
        <rtept lon='30.06' lat='-1.95'/>
        <rtept lat=" -1.950 " lon="+30.0645"><extensions><x:rtept lat="1" lon="1"/></extensions></rtept>
      </rte>
      <trk>
        <desc><![CDATA[<trkseg><trkpt lat="1" lon="1"/></trkseg>]]></desc>
        <trkseg/>
        <trkseg>
          <trkpt lat="-1.95" lon="30.0645"><ele>1400</ele></trkpt>
          <trkpt lat="-1.9473" lon="30.0645"/>
        </trkseg>
      </trk>
    </gpx>
    """).line
    == line_a()
}

test "a name in an older encoding doesn't spoil a GPX file" {
  opening = `<?xml version="1.0" encoding="ISO-8859-1"?><gpx><rte><name>Caf`
  rest = `</name><rtept lat="60" lon="10"/><rtept lat="60" lon="10.01"/></rte></gpx>`
  expect line_in(concat([opening, [u8(0xE9)], rest])).line.length == 556
}

fn route(points: Str) -> Text {
  `<gpx><rte><rtept lat="0" lon="0"/>` + points + "</rte></gpx>"
}

test reading {
  ""                                         => "unreadable"
  "hello"                                    => "unreadable"
  `{"type":"LineString","coordinates":[[0,0],[0.1,0]` => "unreadable"
  `{"type":"LineString"}`                    => "unreadable"
  `<gpx><rte><rtept lat="0" lon="0"/><rtept lat="0" lon="0.1"/>` => "unreadable"
  "<kml></kml>"                              => "unreadable"
  point                                      => "no_line"
  "[]"                                       => "unreadable"
  `{}`                                       => "no_line"
  collection([])                             => "no_line"
  `<gpx><wpt lat="0" lon="0"/></gpx>`        => "no_line"
  route("")                                  => "no_line"
  collection([line_string(north), line_string(east)]) => "separate_lines"
  collection([line_string(east), line_string("[[30.06450001,-1.95],[30.07,-1.95]]")]) => "separate_lines"
  collection([line_string(east), line_string("[[31,-2]]")]) => "separate_lines"
  line_string("[[30,91],[30,89.9]]")         => "impossible_place"
  line_string("[[-180.001,0],[-179.999,0]]") => "impossible_place"
  line_string("[[0,0],[1e999,0]]")           => "impossible_place"
  line_string(`[[0,0],["0.1",0]]`)           => "impossible_place"
  line_string("[[0,0],[0.1]]")               => "impossible_place"
  route(`<rtept lat="NaN" lon="0"/>`)        => "impossible_place"
  route(`<rtept lat="0.1"/>`)                => "impossible_place"
  line_string("[[179.999,-16.8],[-179.999,-16.8]]") => "crosses_meridian"
  line_string("[[30,0],[30,0]]")             => "too_short"
  line_string("[[0,0],[0.9,0]]")             => "too_long"
  line_string("[[0,-90],[0,90]]")            => "too_long"
  line_string("[[179.9,0],[179.9,0],[180,0]]") => "[[179.9,0],[179.9,0],[180,0]]"
}

test "a damaged file is read or refused, and never panics" (at: u8, noise: Text) {
  file = each(collection([line_string(east)]), route(`<rtept lat="0" lon="0.1"/>`))
  cut = Int(at) % file.size
  _ = reading("{file[..cut]}{noise}{file[cut + 1..]}")
}

// Each key that her line had, with its value if that's kept.
fn labels_in(file: [u8]) -> Text {
  labels = line_in(file).labels
  labels.had.map(had => labels.kept.get(had.key).map(it => "{had.key}={it}") else had.key).join(" ")
}

fn labels_from(properties: Str) -> Text {
  labels_in(feature_of(properties, line_string(line_a_points)))
}

test labels_from {
  `{"b":" Caf\u00e9 ","a":"007"}`                => "b= Café  a=007"
  `{"a":3.50,"b":-0,"c":1E+3,"d":1e999}`         => "a=3.50 b=-0 c=1E+3 d=1e999"
  `{"id":12345678901234567890123}`               => "id=12345678901234567890123"
  `{"a":true,"b":null,"c":["x"],"d":{"e":"f"},"g":"h"}` => "a b c d g=h"
  `{"a":"half \ud83d","b":"whole \ud83d\ude99"}` => "a b=whole 🚙"
  `{"a":"\ufffd"}`                               => "a=\u{FFFD}"
  `null`                                         => ""
  `["a"]`                                        => ""
}

test "a label in an older encoding is left off, and doesn't spoil the file" {
  file = feature_of(`{"name":"Caf?","ref":"12","cl?":"1"}`, line_string(line_a_points))
  expect labels_in(file.bytes.replace("?", [u8(0xE9)])) == "name ref=12 cl\u{FFFD}"
}

test "only the features that make up her line have a say in its labels" {
  expect labels_in(features_of([
    feature_of(`{"name":"Mill Lane","lanes":2,"ref":"12"}`, line_string(east)),
    feature_of(`{"amenity":"school"}`, point),
    feature_of(`{"name":"Nowhere"}`, line_string("[]")),
    feature_of(`{"ref":"14","lanes":"2","name":"Mill Lane"}`, line_string(north)),
  ])) == "name=Mill Lane lanes=2 ref"
}

test "a bare line has no labels to share, and nor has a GPX file" {
  named = feature_of(`{"name":"Mill Lane"}`, line_string(east))
  expect labels_in(features_of([named, line_string(north)])) == "name"
  expect labels_in(`{"properties":{"a":"1"},` + line_string(line_a_points)[1..]) == ""
  expect labels_in(route(`<name>Morning ride</name><rtept lat="0" lon="0.1"/>`)) == ""
}
