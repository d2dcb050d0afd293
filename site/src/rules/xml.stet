// Just enough of XML to find a GPX file's points: how its elements nest, and their attributes.
import scan { Scanner }

pub data Malformed {}

// An attribute's value is as it was written, since a coordinate has no need of escapes.
pub type Attributes = Map<Text, Text>

const name_ends = ascii_set(" \t\r\n<>/=")

// Visits each element in order. Its path has the names from the root down, with no prefixes.
pub fn each_element<E>(text: Str, visit: fn([Text], Attributes) fails E) fails E | Malformed {
  var scanner = scan.new(text), path = List<Text>()
  loop {
    _ = scanner.eat_until('<')
    if not scanner.eat("<") { break }
    if scanner.eat("!--") {
      _ = eat_through(edit scanner, "-->")
    } else if scanner.eat("![CDATA[") {
      _ = eat_through(edit scanner, "]]>")
    } else if scanner.eat("?") {
      _ = eat_through(edit scanner, "?>")
    } else if scanner.eat("!") {
      _ = eat_through(edit scanner, ">")
    } else if scanner.eat("/") {
      name = without_prefix(eat_name(edit scanner))
      if path.pop() != name or not scanner.eat_token(">") { fail Malformed {} }
    } else {
      path.push(without_prefix(eat_name(edit scanner)))
      visit(path, eat_attributes(edit scanner))
      if scanner.eat("/") { _ = path.pop() }
      if not scanner.eat(">") { fail Malformed {} }
    }
  }

  // A file that was cut off would otherwise give her a shorter line.
  if not path.is_empty() { fail Malformed {} }
}

// Returns what came before `end`.
fn eat_through(edit scanner: Scanner, end: Str) -> Text {
  passed: Text = scanner.eat_until_text(end)
  if not scanner.eat(end) { fail Malformed {} }
  passed
}

fn eat_name(edit scanner: Scanner) -> Text {
  name = scanner.eat_until_one_of(name_ends)
  if name.is_empty() { fail Malformed {} }
  name
}

fn without_prefix(name: Str) -> Text { name.cut(':').1 else name }

fn eat_attributes(edit scanner: Scanner) -> Attributes {
  var attributes = Attributes()
  while scanner.skip_to_token() is not some('/' | '>') {
    name = eat_name(edit scanner)
    if attributes.has(name) or not scanner.eat_token("=") { fail Malformed {} }
    quote = if scanner.eat_token("'") {
      "'"
    } else if scanner.eat_token("\"") {
      "\""
    } else {
      fail Malformed {}
    }

    attributes[name] = eat_through(edit scanner, quote)
  }

  attributes
}
