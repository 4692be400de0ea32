import ./mistake { complaint }

test "samples become ramps, which carry the angle on" {
  expect parse(
    each(
      "ms,rpm\n0,600\n1.5,700\n2,0\n",
      "gear, rpm, ms\r\n1, 600, 0\r\n\r\n1, 700, 1.5\r\n2, 0, 2",
    )
  )
    == [
      Ramp { start: 0, end: 1500, from_rpm: 600, to_rpm: 700 },
      Ramp { start: 1500, end: 2000, from_rpm: 700, to_rpm: 0, travel: 1300 * 1500 },
    ]
}

test "a last line with no line end is read as written" {
  rpm = each(1750, 175)
  expect parse("ms,rpm\n0,1000\n1000,{rpm}")
    == [Ramp { start: 0, end: 1_000_000, from_rpm: 1000, to_rpm: rpm }]
}

test "other columns may share a name" {
  expect complaint(parse, "ms,rpm,temp,temp\n0,600,80,91\n10,700,80,92\n") == "accepted"
}

table Other | heading: Str | cell: Str {
  temp      | "temp"       | "80"
  spaced    | " temp "     | " 91.5"
  unnamed   | ""           | ""
  lookalike | "RPM"        | "-1"
  note      | `"ms, rpm"`  | `"up, ""steep"" 5,5"`
}

test "other columns change nothing, whatever they're called and wherever they are" (
  before: List<Other>,
  between: List<Other>,
  after: List<Other>,
  ends_in_cr: Bool,
) {
  var text = ""
  for row, (ms, rpm) in [("ms", "rpm"), ("0", "600"), ("1.5", "700")] {
    (time, speed): (List<Text>, List<Text>) = ([ms], [rpm])
    cells = cells_of(before, row) + time + cells_of(between, row) + speed + cells_of(after, row)
    text.add(cells.join(",") + if ends_in_cr { "\r\n" } else { "\n" })
  }

  expect parse(text) == [Ramp { start: 0, end: 1500, from_rpm: 600, to_rpm: 700 }]
}

fn cells_of(others: [Other], row: Int) -> List<Text> {
  others.map(other => "{if row == 0 { other.heading } else { other.cell }}")
}

table Note | cell: Str         | is_whole: Bool {
  plain    | "flat"            | true
  empty    | `""`              | true
  quoted   | `"flat, ""dry"""` | true
  with_cr  | "\"flat\rdry\""   | true
  ditto    | `"`               | false
  opening  | `"foot ""of""`    | false
  closing  | `the hill"`       | false
}

data Row { note: Note, follows_blank: Bool, ends_in_cr: Bool }

test "each line is one sample, unless the first with a stray quote is refused" (
  first: [Row; 3],
  rest: List<Row>,
) {
  column = each(0..3)
  var text = "", times = List<Int>(), bad_line: Int? = none
  for index, row in first[..] + rest {
    var cells: List<Text> = if index == 0 { ["ms", "rpm"] } else { ["{index - 1}", "600"] }
    cells.insert(column, row.note.cell)
    end: Str = if row.ends_in_cr { "\r\n" } else { "\n" }
    if row.follows_blank { text.add(end) }
    text.add(cells.join(",") + end)
    if index > 1 { times.push((index - 1) * 1000) }
    if not row.note.is_whole { bad_line = bad_line else text.count("\n") }
  }

  if bad_line is some(line) {
    expect complaint(parse, text).cut(':').0 == "{line}"
  } else {
    expect parse(text).map(ramp => ramp.end) == times
  }
}

test "a second column of times or speeds is refused" {
  expect complaint(parse, "ms,rpm,{each("ms", " ms", "rpm", "rpm ")}\n0,5,0\n1,5,1")
    == "1: two columns have the same name"
}

test "mistakes in the rows are placed by line" {
  start = "ms,rpm,note\n\n0,5,\"a,b\"\n\n"
  expect complaint(parse, start + "0,5,") == "5: each sample must be later than the one before"
  expect complaint(parse, start + "1,5,\"c\n2,5,") == "5: a quote isn't closed"
  expect complaint(parse, start + "1,5,c\r2,5,") == "5: a CR isn't followed by an LF"
}

test "mistakes in the times" {
  expect complaint(parse, each("", "ms,rpm", "ms,rpm\n0,5")) == "0: it needs at least two samples"
  expect complaint(parse, "ms,rpm\n1,5\n2,5") == "2: the first sample must be at 0 ms"
  expect complaint(parse, "ms,rpm\n0,5\n0,6") == "3: each sample must be later than the one before"
  expect complaint(parse, "ms,rpm\n0,5\n2,5\n{each(1, 2)},5")
    == "4: each sample must be later than the one before"
  expect complaint(parse, "ms,rpm\n0,5\n{each("-1", "10000000000.001")},5")
    == "3: a time must be from 0 to ten million seconds"
  expect complaint(parse, "ms,rpm\n0,20000\n9999999999.999,20000\n10000000000,0") == "accepted"
}

test "mistakes in the cells" {
  expect complaint(parse, "ms,rpm\n0,{each(-1, 20_001)}") == "2: rpm: must be 0 to 20000"
  expect complaint(parse, "ms, rpm\n0, x") == "2: rpm: must be a whole number"
  expect complaint(parse, "ms,speed\n0,5") == "2: rpm: there's no column with this name"
  expect complaint(parse, "ms,rpm\n0,5,5")
    == "2: a row has a different number of cells than the header"
}

test "a damaged file is read or refused, and never panics" (position: u16, new_byte: u8?) {
  var bytes = copy "ms,rpm\n0,600\n1.5,700\n2000,0\n".bytes
  index = Int(position) % bytes.size
  if new_byte is some(byte) { bytes[index] = byte } else { bytes.truncate(index) }
  _ = complaint(parse, bytes.utf8_lossy())
}
