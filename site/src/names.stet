// Draws people's names. Anyone may choose any name, so none goes straight into a line of text.

// A name runs in the direction of its own letters, and has no effect on what's around it.
pub view Name(name: Str) { <bdi>{plain(name)}</bdi> }

// A <bdi> isn't enough, since a direction control or a paragraph break inside it can end it early.
pub fn plain(name: Str) -> Text {
  var shown = ""
  for c in name.chars {
    if not is_direction_control(c) {
      shown.push_char(if is_break(c) { ' ' } else { c })
    }
  }

  shown
}

// Whatever ends a line or a paragraph.
fn is_break(c: Char) -> Bool {
  c is '\n'..='\r' | '\u{1c}'..='\u{1e}' | '\u{85}' | '\u{2028}' | '\u{2029}'
}

// Unicode's property Bidi_Control.
fn is_direction_control(c: Char) -> Bool {
  c is '\u{61c}' | '\u{200e}' | '\u{200f}' | '\u{202a}'..='\u{202e}' | '\u{2066}'..='\u{2069}'
}
