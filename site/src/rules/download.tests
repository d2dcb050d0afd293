import ./survey { Survey }

fn file_stem(name: Str) -> Text {
  file_name(Road { name, survey: Survey(1) }).strip_suffix(", labeled.geojson")
    else panic("it always ends so")
}

test "a file's name is cut only where it has to be, and between whole characters" {
  expect file_stem(" Mill Lane ") == "Mill Lane" and file_stem("") == "Unnamed road"
  (letter, most) = each(("a", 221), ("ሀ", 73), ("🌍", 55), ("e\u{301}", 73), ("🇷🇼", 27))
  for count in [most, most + 1, 300] {
    expect file_stem(letter.repeat(count)) == letter.repeat(most)
  }
}

test "a letter with more accents than fit still begins the file's name" {
  expect file_stem("e" + "\u{301}".repeat(200)) == "e" + "\u{301}".repeat(110)
}
