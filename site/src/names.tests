import unicode

test plain {
  "Bo\u{202e}"                 => "Bo"
  "\u{2069}Bo\u{2029}Cy\nDi"   => "Bo Cy Di"
  "مريم"                       => "مريم"
  "Zoë 👩\u{200d}🍳 O'Neil-Lý" => "Zoë 👩\u{200d}🍳 O'Neil-Lý"
}

test "each of Unicode's direction controls is left out, and nothing else is" {
  ranges = unicode.property_ranges("Bidi_Control") else panic("it's a property")
  for code in 0..0xd800 {
    c = Char.of(code) else continue
    expect plain("{c}").is_empty() == ranges.chunks(2).any(it => it[0] <= code <= it[1])
  }
}

test says_you {
  "you"                 => true
  "thank_you"           => true
  "Ann\nyou"            => true
  "y\u{202e}ou\u{fe0f}" => true
  "you2"                => false
  "yo u"                => false
  "\u{202e}uoy"         => false  // It's shown as "uoy".
  "y\u{43e}u"           => false  // Its o is Cyrillic.
}
