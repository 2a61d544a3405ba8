// A review's words, wherever they're shown in full.
import unicode
import ../../share/direction { isolated }

const max_line_breaks = 10

pub view ReviewText(review: Str, is_quoted: Bool = false) {
  words = isolated(shortened(review))

  if not review.is_blank() {
    <p class="review">
      if is_quoted { "“{words}”" } else { "{words}" }
    </p>
  }
}

// Several blank lines in a row become one, and then the breaks after the tenth become spaces.
fn shortened(review: Str) -> Text {
  var lines = List<Text>()
  for line in unicode.split_where(review.replace("\r\n", "\n"), is_line_break) {
    if not unicode.trim(line).is_empty() {
      lines.push(line)
    } else if lines.last() != "" {
      lines.push("")
    }
  }

  var shown = ""
  for i, line in lines {
    if i > 0 {
      shown.push(if i <= max_line_breaks { '\n' } else { ' ' })
    }

    shown.add(line)
  }

  shown
}

// Browsers differ on which of these end a line, so they all count.
fn is_line_break(c: Char) -> Bool {
  c is '\n' | '\r' | '\u{b}' | '\u{c}' | '\u{85}' | '\u{2028}' | '\u{2029}'
}

expect shortened("a{"\n".repeat(598)}b") == "a\n\nb"

expect shortened(List.filled_by(20, i => "{i + 1}").join("\n"))
  == "1\n2\n3\n4\n5\n6\n7\n8\n9\n10\n11 12 13 14 15 16 17 18 19 20"

expect shortened("a\n \n\n\u{a0}\r\nb\r\nc") == "a\n\nb\nc"
expect shortened("1\n2\n3\n4\n5\n6\n7\n8\n9\n\n\n10\n11") == "1\n2\n3\n4\n5\n6\n7\n8\n9\n\n10 11"
