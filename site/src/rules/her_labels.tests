import ./helpers { properties }

fn kept(features: [Str]) -> List<Text> {
  HerLabels(features.map(properties)).kept.map((key, value) => "{key}={value}")
}

test kept {
  []                             => []
  ["b=1 a=2"]                    => ["b=1", "a=2"]
  ["b=1 a=2 c=3", "c=3 d=4 b=1"] => ["b=1", "c=3"]
  ["a=1 b=1", "a=2 b=1", "a=1"]  => []
  ["a=1", ""]                    => []
  ["", "a=1"]                    => []
  ["a b= =1 c=x=y"]              => ["c=x=y"]
  ["a=1 b=2 a=3"]                => ["a=3", "b=2"]
  ["a=1 a"]                      => []
}

test "a key or a value has at most 255 characters, however many bytes they take" {
  letter = each("a", "é", "𞤀")
  expect is_label(letter.repeat(255), letter.repeat(255))
  expect not is_label(letter.repeat(256), "1") and not is_label("a", letter.repeat(256))
}

test "no kind of line break is in a label, but any other space may be" {
  line_break = each("\n", "\r", "\u{B}", "\u{C}", "\u{85}", "\u{2028}", "\u{2029}")
  expect not is_label("a{line_break}", "1") and not is_label("a", "1{line_break}2")
  expect is_label(" a\tb", " ") and not is_label("a=b", "c")
}

test "every key is remembered once, with its value if one label could stand for it" {
  found = HerLabels(["a=1 b=2 c d=4 e=", "f=6 b=3 a=1 c=3", "b=2 g=7 g=8"].map(properties))
  expect found.had == properties("a=1 b c d=4 e f=6 g")
}
