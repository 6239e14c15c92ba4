const note = Font { size: 13, is_bold: false }

expect note.wrap("one two three four", 70) == ["one two", "three four"]
expect note.wrap("a mamawamomawa b", 70) == ["a", "mamawa", "momawa", "b"]
expect note.wrap("a\u{301}a\u{301}a\u{301}", 20) == ["a\u{301}a\u{301}", "a\u{301}"]

type Width = Int where 20 <= it <= 1034

test "no line is too wide unless it's a single letter, and no letter is lost" (
  text: Text,
  width: Width,
) {
  lines = note.wrap(text, width)
  expect lines.all(line => note.widest(line) <= width or unicode.grapheme_count(line) == 1)
  expect lines.join("").replace(" ", "") == text.words().list().join("")
}
