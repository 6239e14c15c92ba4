// Breaks text into lines that will fit. A sheet may be opened with any font, so each character is
// taken to be as wide as it is in the widest of the usual ones.
import unicode

pub data Font { size: Int, is_bold: Bool }

// In hundredths of the font's size.
fn regular_width(c: Char) -> Int {
  match c {
    ' ' | 'i' | 'j' | 'l' | '.' | ',' | ':' | '\'' | '/' | '·' => 34
    'f' | 'r' | 't' => 42
    'm' | 'w' | 'A'..='Z' => 100
    'a'..='z' | '0'..='9' => 64
    else => 130
  }
}

// An accent sits on its letter, and adds nothing.
pub fn Font.widest(self, text: Str) -> Int {
  var hundredths = 0
  for c in unicode.nfd(text).chars {
    if c is not '\u{300}'..='\u{36f}' { hundredths += regular_width(c) + 15 * Int(@is_bold) }
  }

  (hundredths * @size).ceil_div(100)
}

// A word is broken only if it's too long for a line of its own, and never at an accent.
pub fn Font.wrap(self, text: Str, width: Int) -> List<Text> {
  var lines = List<Text>(), line = ""
  for word in text.words() {
    if not line.is_empty() {
      if @widest("{line} {word}") <= width {
        line.add(" {word}")
        continue
      }

      lines.push(replace(edit line, ""))
    }

    for letter in unicode.graphemes(word) {
      if not line.is_empty() and @widest("{line}{letter}") > width {
        lines.push(replace(edit line, ""))
      }

      line.add(letter)
    }
  }

  if not line.is_empty() { lines.push(line) }
  lines
}
