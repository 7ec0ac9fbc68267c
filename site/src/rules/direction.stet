// Keeps a name that runs from right to left from reordering the words around it. That's done with
// Unicode's invisible marks and not with markup, since a dialog's question is plain text.
import unicode

// The name as it goes on the screen, where it takes the direction of its own first letter.
pub fn isolated(name: Str) -> Text {
  if unicode.split_where(name, may_turn_text).size == 1 { return name }
  "\u{2068}{without_isolates(name)}\u{2069}"
}

// A name could break out of its isolate with those marks of its own, or by ending the paragraph.
pub fn without_isolates(text: Str) -> Text {
  unmarked = unicode.split_where(text, c => c is '\u{2066}'..='\u{2069}').join("")
  unicode.split_where(unmarked, ends_paragraph).join(" ")
}

fn ends_paragraph(c: Char) -> Bool {
  c is '\n' | '\r' | '\u{1c}'..='\u{1e}' | '\u{85}' | '\u{2029}'
}

// The blocks that Unicode keeps for right-to-left scripts, and then the marks that set a direction.
table may_turn_text(c: Char) -> Bool {
  '\u{590}'..='\u{8ff}'     => true
  '\u{fb1d}'..='\u{fdff}'   => true
  '\u{fe70}'..='\u{feff}'   => true
  '\u{10800}'..='\u{10fff}' => true
  '\u{1e800}'..='\u{1efff}' => true
  '\u{200f}'                => true
  '\u{202a}'..='\u{202e}'   => true
  '\u{2066}'..='\u{2069}'   => true
  else                      => false
}

expect isolated("Zoë’s 2nd") == "Zoë’s 2nd"
expect isolated("\u{5d3}\u{2069}\u{2029}2") == "\u{2068}\u{5d3} 2\u{2069}"
