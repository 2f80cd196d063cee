import unicode

// A person's name, as it was typed. It isn't a Text, so that the page can only put one in a
// sentence by way of `text` below.
pub type Name = distinct Text

pub Name is Shown {
  // A name that runs from right to left goes between U+2068 and U+2069, which keep its direction
  // from the words around it. Unlike <bdi>, they also work in a title, an option or a dialog's
  // text.
  fn text(self) -> Text {
    var shown = ""
    for c in Str(self).chars {
      // These could break out from between those two.
      if ends_a_paragraph(c) {
        shown.push(' ')
      } else if not sets_a_direction(c) {
        shown.push_char(c)
      }
    }

    shown = without_endless_letters(shown)
    if shown.chars.any(may_run_right_to_left) { "\u{2068}{shown}\u{2069}" } else { shown }
  }
}

// The longest emoji has this many characters, and a real letter with its marks has fewer.
const longest_letter = 10

// A line can't break inside a letter, however many marks or pictures are joined to it.
fn without_endless_letters(name: Str) -> Text {
  var kept = ""
  for letter in unicode.graphemes(name) {
    kept.add(if letter.char_count() <= longest_letter { letter } else { "…" })
  }

  kept
}

fn ends_a_paragraph(c: Char) -> Bool {
  c is '\n' | '\r' | '\u{1c}'..='\u{1e}' | '\u{85}' | '\u{2029}'
}

// The embeddings, overrides and isolates. No script needs them to spell a name.
fn sets_a_direction(c: Char) -> Bool { c is '\u{202a}'..='\u{202e}' | '\u{2066}'..='\u{2069}' }

// The right-to-left mark, and the blocks that Unicode sets aside for such scripts.
fn may_run_right_to_left(c: Char) -> Bool {
  c is '\u{200f}' | '\u{590}'..='\u{8ff}' | '\u{fb1d}'..='\u{fdff}' | '\u{fe70}'..='\u{feff}'
    | '\u{10800}'..='\u{10fff}' | '\u{1e800}'..='\u{1efff}'
}
