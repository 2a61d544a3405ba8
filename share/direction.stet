// Keeps what someone typed from changing the order of the words around it.

// Returns `typed` as it's to be shown. Each line that has right-to-left letters is put between
// Unicode's isolating marks, and so has a direction of its own. Unlike a <bdi>, that also works in
// a toast, a dialog's title or the server's refusal.
pub fn isolated(typed: Str) -> Text {
  var shown = "", line = "", has_right_to_left = false
  for c in typed.chars {
    if ends_paragraph(c) {
      add_line(edit shown, line, has_right_to_left)
      shown.push_char(c)
      (line, has_right_to_left) = ("", false)
    } else if not sets_direction(c) {
      line.push_char(c)
      if is_right_to_left(c) { has_right_to_left = true }
    }
  }

  add_line(edit shown, line, has_right_to_left)
  shown
}

fn add_line(edit shown: Text, line: Str, has_right_to_left: Bool) {
  if has_right_to_left { shown.add("\u{2068}{line}\u{2069}") } else { shown.add(line) }
}

// An isolate doesn't last past one of these.
fn ends_paragraph(c: Char) -> Bool {
  c is '\n' | '\r' | '\u{1c}'..='\u{1e}' | '\u{85}' | '\u{2029}'
}

// These are dropped. They could break out of the isolate, or draw "Park June" as "June Park".
fn sets_direction(c: Char) -> Bool {
  c is '\u{202a}'..='\u{202e}' | '\u{2066}'..='\u{2069}' | '\u{200f}' | '\u{61c}'
}

// The blocks that Unicode keeps for such scripts.
fn is_right_to_left(c: Char) -> Bool {
  c is '\u{590}'..='\u{8ff}' | '\u{fb1d}'..='\u{fdff}' | '\u{fe70}'..='\u{fefc}'
    or c is '\u{10800}'..='\u{10fff}' | '\u{1e800}'..='\u{1efff}'
}

expect isolated("Émile Zola\n한") == "Émile Zola\n한"
expect isolated("Bo\u{202e}") == "Bo"
expect isolated("\u{200f}Park \u{61c}June") == "Park June"
expect isolated("שלום!\nHello") == "\u{2068}שלום!\u{2069}\nHello"
