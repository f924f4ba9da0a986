fn review(predicted: Chance, is_right: Bool, days: Days) -> Review {
  Review { answer: Answer { predicted, is_right }, unrounded: F64(predicted), days }
}

fn parse_rows(rows: Str) -> List<Review> { parse("predicted,outcome,days\n{rows}") }

test "columns are found by name, as a spreadsheet would export them" {
  expect parse("\u{feff}Days,word, Outcome ,predicted\r\n2.5,\"a, b\",Right, 0.9\r\n\r\n0,c,0,1")
    == [review(0.9, true, 2.5), review(1, false, 0.0)]
}

test "a prediction is the same however it's spelled" {
  spelling = each("0.3", "0.300", ".3", "3e-1", "+0.3", "0.30000000000000004")
  unrounded = if spelling.ends_with("4") { 0.1 + 0.2 } else { 0.3 }
  expect parse_rows("{spelling},1,1") == [Review { ..review(0.3, true, 1.0), unrounded }]
}

type Units = Int where 0 <= it < pools.whole

test "rounding keeps predictions in order, even the floats around an exact half" (units: Units) {
  var chance = (F64(units) + 0.5) / F64(pools.whole)
  for _ in 0..20 { chance = chance.nextafter(0.0) }
  for _ in 0..40 {
    next = chance.nextafter(1.0)
    expect rounded(chance) <= rounded(next)
    chance = next
  }
}

test "an outcome is read as a word or a number, in any case" {
  expect parse_rows("0,{each("right", "1", "1.0", "TRUE")},1")[0].answer.is_right
  expect not parse_rows("0,{each("wrong", "0", "0.0", "False")},1")[0].answer.is_right
}

test "a prediction that isn't a chance is refused" {
  cell = each("", "90", "90%", "1.0001", "-0.1", "-1e-30", "nan", "inf")
  expect parse_rows("0.5,1,1\n{cell},1,1") fails Problem.bad_cell(3, :predicted)
}

test "an outcome that isn't right or wrong is refused" {
  expect parse_rows("0.5,{each("", "0.5", "2", "maybe")},1") fails Problem.bad_cell(2, :outcome)
}

test "a gap that isn't a number of days is refused" {
  cell = each("", "-1", "nan", "inf", "1e999", "3d")
  expect parse_rows("0.5,1,{cell}") fails Problem.bad_cell(2, :days)
}

test "a file that isn't a table of answers is refused" {
  expect parse("") fails Problem.no_answers
  expect parse_rows("") fails Problem.no_answers
  expect parse([0xff]) fails Problem.not_utf8(1)
  expect parse("predicted,days\n0.5,1") fails Problem.missing_column(:outcome)
  expect parse_rows("0.5,1") fails Problem.not_csv(_)
  expect parse_rows("0.5,1,1,1") fails Problem.not_csv(_)
  expect parse("days,predicted,outcome,Days\n1,0.5,1,9") fails Problem.not_csv(_)
}

test "damaged input is read or refused, without a panic" (position: u8, new_byte: u8?) {
  var input = copy "predicted,outcome,days\n0.25,right,1e1\n\"1\",0,0.5\n".bytes
  index = Int(position) % input.size
  if new_byte is some(byte) { input[index] = byte } else { input.truncate(index) }
  _ = parse(input) catch _ { return }
}

test "columns that aren't used may share a name, as after a join" {
  expect parse("id,predicted,outcome,days,id\n7,0.5,1,2,8") == [review(0.5, true, 2.0)]
}

table Extra | heading: Str | cell: Str {
  id        | "id"         | "7"
  loud_id   | " ID"        | "0.9"
  unnamed   | ""           | ""
  lookalike | "days ago"   | "wrong"
  quoted    | `"a,b"`      | "\"0.1,\"\"\n1\""
}

test "other columns change nothing, whatever they are and wherever they go" (
  extras: List<(Extra, u8)>,
) {
  var headings: List<Text> = ["predicted", "outcome", "days"], cells: List<Text> = ["0.5", "1", "2"]
  for (extra, place) in extras {
    at = Int(place) % (cells.size + 1)
    headings.insert(at, extra.heading)
    cells.insert(at, extra.cell)
  }

  expect parse("{headings.join(",")}\n{cells.join(",")}") == [review(0.5, true, 2.0)]
}

test "whichever byte spoils a row, the refusal names its line" {
  row = "0.25,right,10,word"
  before = each(0, 1, 9)
  for at in 0..row.size {
    for byte in 0..=255 {
      if byte == '\n' { continue }  // That would make two rows of it.
      var damaged = copy row.bytes
      damaged[at] = u8(byte)
      input =
        concat(["predicted,outcome,days,word\n", "{row}\r\n".repeat(before), damaged, "\n{row}"])
      _ = parse(input) catch e {
        expect e.message().contains("line {before + 2}")
        continue
      }
    }
  }
}
