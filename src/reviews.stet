// Reads the analysts' CSV file of reviews.
import csv
import ./pools { Answer, Chance, Fraction }

pub type Days = F64 where 0.0 <= it <= F64.max_value(), "should be a number of days, 0 or more"

// A prediction as the file gives it, before it's rounded to a Chance.
pub type Unrounded = F64 where 0.0 <= it <= 1.0

// `days` is the time since the word was last reviewed.
pub data Review { answer: Answer, unrounded: Unrounded, days: Days }

pub table Column | expected: Str {
  predicted      | "a chance from 0 to 1"
  outcome        | "right or wrong, 1 or 0, or true or false"
  days           | "a number, 0 or more"
}

pub type Problem =
  | not_utf8(line: Int)
  | not_csv(csv.ParseError)
  | missing_column(Column)
  | bad_cell(line: Int, column: Column)
  | no_answers

pub fn Problem.message(self) -> Text {
  match self {
    :not_utf8(line) => "line {line}: the text isn't UTF-8"
    :not_csv(error) => error.text()
    :missing_column(column) => "the first row has no column called {column.name}"
    :bad_cell(line, column) => "line {line}: {column.name} should be {column.expected}"
    :no_answers => "there are no answers to chart"
  }
}

// A float is read first, since programs export small chances with an exponent, as in 1e-05.
fn parse_unrounded(text: Str) -> Unrounded? { Unrounded.of(try text.to_float()) }

fn rounded(chance: Unrounded) -> Chance {
  Fraction.from_float(chance, :half_even) else panic("a chance is from 0 to 1")
}

pub fn parse_chance(text: Str) -> Chance? { rounded(try parse_unrounded(text)) }

fn parse_outcome(text: Str) -> Bool? {
  match text.lower_ascii() {
    "right" | "1" | "1.0" | "true" => true
    "wrong" | "0" | "0.0" | "false" => false
    else => none
  }
}

fn parse_days(text: Str) -> Days? { Days.of(try text.to_float()) }

// Where a column is in each row.
data Place { column: Column, at: Size }

// Only the columns that are used need names of their own.
fn find_column(header: csv.Reader, column: Column) -> Place {
  names = header.row.map(name => name.trim().lower_ascii())
  at = names.find_where(name => name == column.name) else fail Problem.missing_column(column)
  if names.count(name => name == column.name) > 1 {
    fail csv.ParseError { line: header.line, kind: :duplicate_column }
  }

  Place { column, at }
}

fn parse_cell<T: Plain>(rows: csv.Reader, place: Place, parser: fn(Str) -> T?) -> T {
  parser(rows.row[place.at].trim()) else fail Problem.bad_cell(rows.line, place.column)
}

fn first_invalid_line(input: [u8]) -> Int {
  at = input.find_invalid_utf8() else panic("the input isn't UTF-8")
  1 + input[..at].count(byte => byte == '\n')
}

// One bad row fails the whole file, because a chart that left rows out could mislead.
pub fn parse(input: [u8]) -> List<Review> {
  text = input.utf8() else fail Problem.not_utf8(first_invalid_line(input))
  var reviews = List<Review>()
  {
    var rows = csv.reader(text, ',')
    if not rows.next() { fail Problem.no_answers }
    width = rows.row.size
    predicted_place = find_column(rows, :predicted)
    outcome_place = find_column(rows, :outcome)
    days_place = find_column(rows, :days)
    while rows.next() {
      if rows.row.size != width {
        fail csv.ParseError { line: rows.line, kind: :wrong_cell_count }
      }

      unrounded = parse_cell(rows, predicted_place, parse_unrounded)
      is_right = parse_cell(rows, outcome_place, parse_outcome)
      days = parse_cell(rows, days_place, parse_days)
      answer = Answer { predicted: rounded(unrounded), is_right }
      reviews.push(Review { answer, unrounded, days })
    }
  } catch csv.ParseError(error) {
    fail Problem.not_csv(error)
  }

  if reviews.is_empty() { fail Problem.no_answers }
  reviews
}
