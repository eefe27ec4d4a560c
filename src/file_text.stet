// Checks an input file's encoding and line breaks, so that it's read as an editor shows it.
import ./mistake { Mistake, Place }

// An editor may show these characters as line breaks, though no line of a file ends in one.
pub fn is_unusual_break(char: Char) -> Bool {
  char is '\r' | '\u{b}' | '\u{c}' | '\u{85}' | '\u{2028}' | '\u{2029}'
}

// Where any text is allowed, as in a comment or a column's name, an unusual break would hide the
// line after it.
pub fn refuse_line_breaks(line: Str, place: Place) {
  for char in line.chars {
    if is_unusual_break(char) {
      name = if char == '\r' { "CR" } else { "U+{Int(char).hex(4)}" }
      fail place.mistake("a line has to end in LF or CR LF, and not {name.upper_ascii()}")
    }
  }
}

// Returns a file's contents as text. No other encoding is guessed at, since a wrong guess could
// make two names or reasons differ, or look alike.
pub fn read_utf8(file: Str, contents: [u8]) -> Str {
  claim succeeds == is_utf8(contents)
  claim if succeeds { result.bytes == contents }

  // The mistake names the first line that isn't UTF-8.
  claim if fails Mistake { place, .. } {
    lines = contents.parts('\n')
    place.file == file
      and 1 <= place.line <= lines.size
      and not is_utf8(lines[place.line - 1])
      and every earlier in 0..place.line - 1 { is_utf8(lines[earlier]) }
  }

  if contents.utf8() is some(text) { return text }
  proof utf8_by_lines(contents)
  index = contents.split('\n').list().find_where(line => line.utf8() is none) else never
  fail Place { file, line: index + 1 }.mistake(
    "the line isn't UTF-8 text, so save the file as UTF-8"
  )
}

proof fn utf8_by_lines(contents: [u8]) {
  decreases contents.size
  claim if every line in contents.parts('\n') { is_utf8(line) } { is_utf8(contents) }

  end = contents.find_or_end('\n')
  if end < contents.size and every line in contents.parts('\n') { is_utf8(line) } {
    utf8_by_lines(contents[end + 1..])
  }
}
