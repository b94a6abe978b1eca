// Reads the CSV file that says where pins go.
import csv
import ./geometry { Vector, vector }

pub type Mistake =
  | wrong_header
  | malformed
  | unknown_point(point_count: Size)
  | repeated(point: Size)

fn Mistake.message(self) -> Text {
  match self {
    :wrong_header => "the header has to be `point,x,y,z`"
    :malformed => "a row needs a point and three finite numbers, as in `1,0.1,0,2`"
    :unknown_point(point_count) => "a point has to be a whole number from 1 to {point_count}"
    :repeated(point) => "point {point + 1} is listed twice"
  }
}

pub data BadRow { line: Size, mistake: Mistake }

pub fn BadRow.message(self, file: Str) -> Text { "line {@line} of {file}: {@mistake.message()}" }

fn parse_coordinate(cell: Str) -> F64 { cell.to_float() else fail Mistake.malformed }

fn add_row(edit places: Map<Size, Vector>, cells: [Str], point_count: Size) {
  [name, x, y, z] = cells else fail Mistake.malformed
  number = name.to_int() else fail Mistake.unknown_point(point_count)
  if not 1 <= number <= point_count { fail Mistake.unknown_point(point_count) }
  if places.has(number - 1) { fail Mistake.repeated(number - 1) }
  places[number - 1] = vector(parse_coordinate(x), parse_coordinate(y), parse_coordinate(z))
}

// Moves on to the next row that isn't blank, if any. A spreadsheet saves a blank row as `,,,`.
fn next_row(edit reader: csv.Reader) -> Bool {
  loop {
    has_row = reader.next() catch e { fail BadRow { line: e.line, mistake: :malformed } }
    if not has_row or reader.row.any(cell => not cell.is_blank()) { return has_row }
  }
}

// Returns the place of each point that's listed.
pub fn parse(file: [u8], point_count: Size) -> Map<Size, Vector> {
  leniency = csv.Leniency { trim_around_quotes: true, allow_lone_cr: true }
  text = csv.repair(file.utf8_lossy(), ',', leniency)
  var reader = csv.reader(text, ','), places = Map<Size, Vector>()
  if not next_row(edit reader) { fail BadRow { line: 1, mistake: :wrong_header } }
  if reader.row.map(cell => cell.trim()) is not ["point", "x", "y", "z"] {
    fail BadRow { line: reader.line, mistake: :wrong_header }
  }

  while next_row(edit reader) {
    add_row(edit places, reader.row.map(cell => cell.trim()), point_count) catch mistake {
      fail BadRow { line: reader.line, mistake }
    }
  }

  places
}
