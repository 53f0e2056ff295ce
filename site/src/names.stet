// Draws people's names. Anyone may choose any name, so none goes straight into a line of text.
import unicode

// A name runs in the direction of its own letters, and has no effect on what's around it.
pub view Name(name: Str) { <bdi>{plain(name)}</bdi> }

// A cook's name among the class's. Anyone else's is quoted if it could pass for "you", and then
// `before_quote` goes in front of it.
pub view NameInClass(name: Str, is_you: Bool = false, before_quote: Str = "") {
  if not is_you and says_you(name) {
    {before_quote} "“" <Name name={name}/> "”"
  } else {
    <Name name={name}/>
  }
}

// Whether it has that whole word, in any case, so that it could pass for whoever is reading it.
// Characters that can't be seen don't count.
fn says_you(name: Str) -> Bool {
  var seen = ""
  for c in name.chars {
    if not unicode.is_default_ignorable(c) { seen.push_char(c) }
  }

  unicode
    .split_where(seen, c => not unicode.is_word_char(c))
    .any(it => it.equals_no_case_ascii("you"))
}

// A <bdi> isn't enough, since a direction control or a paragraph break inside it can end it early.
pub fn plain(name: Str) -> Text {
  var shown = ""
  for c in name.chars {
    if not is_direction_control(c) {
      shown.push_char(if is_break(c) { ' ' } else { c })
    }
  }

  shown
}

// Whatever ends a line or a paragraph.
fn is_break(c: Char) -> Bool {
  c is '\n'..='\r' | '\u{1c}'..='\u{1e}' | '\u{85}' | '\u{2028}' | '\u{2029}'
}

// Unicode's property Bidi_Control.
fn is_direction_control(c: Char) -> Bool {
  c is '\u{61c}' | '\u{200e}' | '\u{200f}' | '\u{202a}'..='\u{202e}' | '\u{2066}'..='\u{2069}'
}
