// Each element's path and attributes.
fn outline(text: Str) -> Text {
  var found = List<Text>()
  each_element(text, (path, attributes) => {
    found.push(([path.join("/")] + attributes.map((name, value) => "{name}={value}")).join(" "))
  }) catch _ {
    return "malformed"
  }

  found.join(", ")
}

test outline {
  `<a><b/><b >é</b ></a>`    => "a, a/b, a/b"
  `<g:a x = '1"' g:x="/>"/>` => `a x=1" g:x=/>`
  "<a\r\n\tx='1'\n/>"        => "a x=1"
  `<?xml <b/> ?><!DOCTYPE a><a><!-- > <b/> --><![CDATA[> <b/>]]></a>` => "a"
  `<a><b></a></b>`           => "malformed"
  `<a/></a>`                 => "malformed"
  `<a x=1/>`                 => "malformed"
  `<a x/>`                   => "malformed"
  `<a x="1" x="2"/>`         => "malformed"
  `<a>1 < 2</a>`             => "malformed"
}

test "a file that's cut off anywhere is malformed" {
  whole = `<a x="1"><!-- c --><b y='2'/><![CDATA[d]]><c>e</c></a>`
  expect outline(whole) == "a x=1, a/b y=2, a/c"
  for end in 1..whole.size { expect outline(whole[..end]) == "malformed" }
}
