// A model of how a browser picks the direction of text (Unicode's UAX #9), since a test can't see
// where each letter is drawn.
import unicode

// Whether nothing in this line could turn a word that's outside its isolates. An isolate runs from
// one of U+2066 to U+2068 to the U+2069 that matches it, unless a paragraph ends first.
pub fn reads_forward(line: Str) -> Bool {
  var depth = 0
  for c in line.chars {
    match c {
      '\u{2066}'..='\u{2068}' => depth += 1
      '\u{2069}' => depth = max(0, depth - 1)
      '\n' | '\r' | '\u{1c}'..='\u{1e}' | '\u{85}' | '\u{2029}' if depth > 0 => return false
      else => if depth == 0 and can_turn_its_neighbors(c) { return false }
    }
  }

  depth == 0
}

fn can_turn_its_neighbors(c: Char) -> Bool {
  c is '\u{200f}' | '\u{202a}'..='\u{202e}'
    or unicode.script(c) is :hebrew | :arabic | :syriac | :thaana | :nko | :adlam | :phoenician
}

pub fn visible(text: Str) -> Text {
  text.chars.list().filter(c => not unicode.is_default_ignorable(c)).map(c => "{c}").join("")
}

test reads_forward {
  "Eve wins"                         => true
  "Eve\u{202e} wins"                 => false
  "שרה 3 vetoes"                     => false
  "\u{2068}שרה\u{2069} 3 vetoes"     => true
  "\u{2068}\u{2069}שרה\u{2069} wins" => false
  "\u{2068}\u{2067}Eve\u{2069} wins" => false
  "\u{2068}\u{2029}שרה\u{2069} wins" => false
}

// Letters and digits that run each way, and all that sets a direction or ends a paragraph.
const awkward = "aש\u{644}\u{7a0}\u{1e900}1\u{663} ()\u{200e}\u{200f}\u{61c}"
  + "\u{202a}\u{202b}\u{202c}\u{202d}\u{202e}\u{2066}\u{2067}\u{2068}\u{2069}"
  + "\n\r\u{1c}\u{1d}\u{1e}\u{85}\u{2029}"

test "any name leaves the words around it forward, and keeps its letters" (picks: List<u8>) {
  choices = awkward.chars.list()
  typed = picks.map(pick => "{choices[Int(pick) % choices.size]}").join("")
  shown = "{Name(typed)}"
  expect reads_forward("Remove {shown}? 3 vetoes")
  expect letters_of(shown) == letters_of(typed)
}

fn letters_of(text: Str) -> List<Char> {
  text.chars.list().filter(c => unicode.is_letter(c) or unicode.is_digit(c))
}

test "real names and emoji are shown whole, and a letter that could never wrap isn't" {
  kiss = "\u{1f469}\u{1f3fd}\u{200d}\u{2764}\u{fe0f}\u{200d}\u{1f48b}\u{200d}\u{1f468}\u{1f3ff}"
  for typed in [Text("Nguyễn O’Brien"), "लक्ष्मी", "Ann {kiss}"] { expect "{Name(typed)}" == typed }
  expect "{Name("שרה")}" == "\u{2068}שרה\u{2069}"
  expect "{Name("Al e" + "\u{301}\u{202e}".repeat(40))}" == "Al …"
}
