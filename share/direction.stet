// Arabic runs from right to left, and a browser draws the figures and punctuation beside it as part
// of it, unless it's set apart. This is only for showing a text, and never for saving one.
import unicode

// Unicode's marks that open and close a part which takes its own direction.
const isolate_marks: [Char] = ['\u{2066}', '\u{2067}', '\u{2068}', '\u{2069}']

// Every script and mark that affects the direction comes at or after this.
const first_hebrew = '\u{590}'

// Sets what someone typed apart from the rest of a plain text, such as a tip or an option. In
// markup use `Typed`, since these marks can't be seen and would be copied with the text.
pub fn isolated(typed: Str) -> Text {
  if typed.chars.all(c => c < first_hebrew) { return typed }
  "\u{2068}{without_isolates(typed)}\u{2069}"
}

// Pasted text may have half of a pair, which would end its part too soon or too late.
pub fn without_isolates(typed: Str) -> Text {
  unicode.split_where(typed, c => isolate_marks.has(c)).join("")
}

expect isolated("Talâa Kbira") == "Talâa Kbira"
expect isolated("باب 2") == "\u{2068}باب 2\u{2069}"
expect isolated("\u{2069}باب\u{2067}") == "\u{2068}باب\u{2069}"
