// Reads a CSV sheet as rows of some record type. Each field is a column, and the sheet may leave
// out those whose fields are optional.
import csv
import format
import unicode
import ./project { Refusal }

// What's wrong with a sheet, with one problem for each bad row.
pub data BadSheet { problems: List<Text> }

pub data Loaded {
  rows: Int = 0,
  ignored_columns: List<Text> = [],  // as they were written, in the sheet's order
}

// Carries on past a bad row, so that the user can mend them all at once.
pub fn each_row<Row: csv.Csv + Owned>(text: Str, add: fn(Row) fails Refusal) -> Loaded {
  columns = csv.column_names<Row>()
  optional = optional_columns<Row>()
  allow_missing = optional.map(column => column[..])
  options = csv.RecordOptions { trim_cells: true, allow_missing }
  var problems = List<Text>(), loaded = Loaded {}
  {
    var reader = csv.named_reader(text, ',')
    loaded.ignored_columns = match_columns(edit reader, columns, optional)
    while reader.next() {
      if reader.row.all(cell => cell.is_blank()) { continue }
      loaded.rows += 1
      add(reader.decode<Row>(options)) catch e {
        problems.push(match e {
          csv.RecordError(leftmost) => {
            error = first_bad_cell<Row>(copy reader, options, columns, leftmost)
            "line {reader.line}: {error.column}: {error.message}"
          }
          Refusal(refusal) => "line {reader.line}: {refusal.reason}"
        })
      }
    }
  } catch csv.ParseError(error) {
    problems.push("line {error.line}: {error.kind.message()}")
  }

  if not problems.is_empty() { fail BadSheet { problems } }
  loaded
}

fn optional_columns<Row: csv.Csv>() -> List<Text> {
  :record(fields) = format.layout<Row, csv.Format>.shape() else panic("a row is a record")
  fields.filter(field => field.may_be_missing).map(field => field.name)
}

// Gives the reader's columns their usual names, and returns the headings that match none.
fn match_columns(edit reader: csv.Reader, columns: [Text], optional: [Text]) -> List<Text> {
  unknown =
    reader.names.filter(heading => not heading.is_blank() and not columns.has(column_of(heading)))
  reader.rename_columns(heading => column_of(heading))
  missing = columns.filter(column => not reader.names.has(column) and not optional.has(column))
  if not missing.is_empty() {
    fail BadSheet { problems: ["the first line lacks these columns: {missing.join(", ")}"] }
  }

  unknown.map(heading => copy unicode.trim(heading))
}

fn column_of(heading: Str) -> Text { heading.trim().lower_ascii() }

// The library stops at the leftmost bad cell. This looks for one in an earlier field, so that a row
// gets the same message however the sheet's columns are ordered.
fn first_bad_cell<Row: csv.Csv + Owned>(
  take reader: csv.Reader,
  options: csv.RecordOptions,
  columns: [Text],
  take found: csv.RecordError,
) -> csv.RecordError {
  earlier = columns[..columns.find(found.column) else panic("a bad cell is in one of the columns")]
  reader.rename_columns(name => if earlier.has(name) { name } else { "" }) catch _ {
    panic("hiding a column makes no two names the same")
  }

  // This fails for a hidden column only if the cells that are left are good.
  allow_missing = columns.map(column => column[..])
  _ = reader.decode<Row>(csv.RecordOptions { ..options, allow_missing }) catch error {
    if earlier.has(error.column) { return first_bad_cell<Row>(reader, options, columns, error) }
  }

  found
}
