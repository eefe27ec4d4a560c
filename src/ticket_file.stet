// Reads the rows of CSV files of ticket histories. README.md describes the format.
import csv
import unicode
import ./calendar_file { Definitions }
import ./file_text
import ./history { Entry, Histories, Row }
import ./mistake { Mistake, Place }
import ./promise { Promise }
import ./times { Seconds }

type Column = ticket | time | event | calendar | allowance | reason

// Which of the last three columns each kind of row fills. It has to leave the others empty, so that
// a new allowance on a move, say, isn't silently ignored.
table Kind | has_calendar: Bool | has_allowance: Bool | has_reason: Bool {
  open     | true               | true                | false
  hold     | false              | false               | true
  release  | false              | false               | true
  move     | true               | false               | false
  resolve  | false              | false               | false
  reopen   | false              | false               | false
  allow    | false              | true                | false
  extend   | false              | true                | false
}

// Adds a file's rows to the histories. `file_number` is its place among the files that are read.
pub fn read_into(
  edit histories: Histories,
  defined: Definitions,
  file_number: Size,
  file: Str,
  contents: [u8],
) {
  claim terminates
  claim if succeeds { is_utf8(contents) }

  text = file_text.read_utf8(file, contents)

  // `named_reader` would refuse any repeated name, even of a column that isn't used.
  var reader = csv.reader(text, ','), names = List<Text>()
  {
    _ = reader.next()
    names = read_header(reader.row, Place { file, line: reader.line })
    while reader.next() {
      place = Place { file, line: reader.line }
      if reader.row.size != names.size {
        fail place.mistake("a row has a different number of cells than the header")
      }

      refuse_hidden_rows(names, reader.row, place)
      if reader.row.all(content => content.is_blank()) { continue }
      cells = Cells { names, row: reader.row }
      id = cells.get(:ticket)
      if id.is_empty() { fail place.mistake("the row names no ticket") }
      histories.add(id, read_row(cells, defined, file_number, place))
    }
  } catch csv.ParseError(e) {
    place = Place { file, line: reader.line }

    // If the part of the row that was read has a used cell that runs over its line, the stray quote
    // is there. Naming that cell is more help than the reader's own error.
    if e.line > place.line { refuse_hidden_rows(names, reader.row, place) }
    fail csv_mistake(e, place)
  }
}

// A stray quote's cell runs on to the next quote, which may be in a good row far below. So the
// mistake is where the row begins, and not where the reader stopped.
fn csv_mistake(error: csv.ParseError, row: Place) -> Mistake {
  what = "{error.kind.message()}"
  if error.line == row.line { return row.mistake(what) }

  // A lone CR is a mistake on its own line, with or without a stray quote.
  if error.kind == :bare_cr {
    stop = Place { ..row, line: error.line }
    return stop.mistake("{what}, in the row that begins on line {row.line}")
  }

  row.mistake("{what} on line {error.line}, so look for a stray quote from here to there")
}

// Returns the columns' names, in lower case. Each one that's used has to be there just once.
fn read_header(headings: [Text], place: Place) -> List<Text> {
  claim if succeeds {
    every column in Column.all { result.has(column.name) }
  }

  // Only the header needs this, since two rows that run together have too many cells.
  for line in headings.join(",").lines() { file_text.refuse_line_breaks(line, place) }

  names = headings.map(heading => unicode.trim(heading).lower_ascii())
  for column in Column.all {
    if not names.has(column.name) {
      fail place.mistake("the header has no `{column.name}` column")
    }

    if names.count(name => name == column.name) > 1 {
      fail place.mistake("the header has more than one `{column.name}` column")
    }
  }

  refuse_hidden_rows(names, headings, place)
  names
}

// Two stray quotes in a column make one cell of the rows between them. Only a column that isn't
// used may span lines, as notes do. The row may be one that was only partly read.
fn refuse_hidden_rows(names: [Text], row: [Text], place: Place) {
  claim if succeeds { are_used_cells_on_one_line(names, row) }

  for index, cell in row.first_items(names.size) {
    column = Column.from_name(names[index]) else continue

    // Pasted text often has an unusual break, which hides no row unless a row's commas are there.
    has_room_for_row = cell.bytes.count(byte => byte == ',') >= names.size - 1
    if cell.has('\n') or (has_room_for_row and cell.chars.any(file_text.is_unusual_break)) {
      fail place.mistake(
        "the `{column.name}` cell runs over more than one line, so look for a stray quote"
      )
    }
  }
}

// A row of a file whose header has every column.
type Cells { names: [Text], row: [Text] }
  where row.size == names.size, every column in Column.all { names.has(column.name) }
  claim are_used_cells_on_one_line(@names, @row)

spec fn are_used_cells_on_one_line(names: [Text], row: [Text]) -> Bool {
  every index in 0..min(names.size, row.size) {
    every column in Column.all {
      if names[index] == column.name { not row[index].has('\n') }
    }
  }
}

fn Cells.get(self, column: Column) -> Str {
  unicode.trim(@row[@names.find(column.name) else never])
}

fn read_row(cells: Cells, defined: Definitions, file_number: Size, place: Place) -> Row {
  at = times.parse_timestamp(cells.get(:time))
    else fail place.mistake("`{cells.get(:time)}` {times.not_a_time}")
  kind = read_kind(cells, place)
  entry: Entry = match kind {
    :open =>
      :opening(defined.calendar(cells.get(:calendar), place), read_promise(cells, defined, place))
    :hold => :change(:hold(cells.get(:reason)))
    :release => :change(:release(cells.get(:reason)))
    :move => :change(:move(defined.calendar(cells.get(:calendar), place)))
    :resolve => :change(:resolve)
    :reopen => :change(:reopen)
    :allow => :change(:allow(read_promise(cells, defined, place)))
    :extend => :change(:extend(read_length(cells, place)))
  }

  Row { file_number, place, at, entry }
}

fn read_kind(cells: Cells, place: Place) -> Kind {
  word = cells.get(:event)
  kind = Kind.from_name(word.lower_ascii()) else fail place.mistake(
    "`{word}` isn't one of open, hold, release, move, resolve, reopen, allow and extend"
  )
  details = [
    (Column.calendar, kind.has_calendar),
    (Column.allowance, kind.has_allowance),
    (Column.reason, kind.has_reason),
  ]
  for (column, is_needed) in details {
    if cells.get(column).is_empty() == is_needed {
      state = if is_needed { "filled in" } else { "empty" }
      fail place.mistake("for `{kind.name}`, the {column.name} has to be {state}")
    }
  }

  kind
}

fn read_length(cells: Cells, place: Place) -> Seconds {
  text = cells.get(:allowance)
  times.parse_length(text) else fail place.mistake("`{text}` {times.not_a_length}")
}

fn read_promise(cells: Cells, defined: Definitions, place: Place) -> Promise {
  text = cells.get(:allowance)
  if times.parse_length(text) is some(length) { return Promise { length } }
  defined.priorities.get(text) else fail place.mistake(
    "`{text}` isn't an allowance, such as 8h or 1h30m, or a priority's name"
  )
}
