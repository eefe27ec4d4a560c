// What's wrong with an input file, and where.

pub data Place { file: Text, line: Int }

pub data Mistake { place: Place, message: Text }

pub fn Place.mistake(self, message: Str) -> Mistake { Mistake { place: self, message } }

pub fn Place.describe(self) -> Text { "{@file}:{@line}" }

pub fn Mistake.describe(self) -> Text { "{@place.describe()}: {@message}" }

// Returns a file's contents as text. No other encoding is guessed at, since a wrong guess could
// make two names or reasons differ, or look alike.
pub fn read_utf8(file: Str, contents: [u8]) -> Str {
  claim succeeds == is_utf8(contents)
  claim if succeeds { result.bytes == contents }

  // The mistake names the first line that isn't UTF-8.
  claim if fails Mistake { place, .. } {
    lines = contents.parts('\n')
    place.file == file
      and 1 <= place.line <= lines.size
      and not is_utf8(lines[place.line - 1])
      and every earlier in 0..place.line - 1 { is_utf8(lines[earlier]) }
  }

  if contents.utf8() is some(text) { return text }
  index = contents.split('\n').list().find_where(line => line.utf8() is none)
    else panic("lines of UTF-8 would join into UTF-8")
  fail Place { file, line: index + 1 }.mistake(
    "the line isn't UTF-8 text, so save the file as UTF-8"
  )
}
