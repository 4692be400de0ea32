// Reads a speed trace, which is a CSV file with the columns `ms` and `rpm`.
import csv
import system
import /src/plan { Micros, Rpm }
import /src/shaft { Ramp }
import /src/speed_trace { Trace }
import ./milliseconds { Milliseconds }
import ./mistake { Mistake }

data Cells { ms: Milliseconds, rpm: Rpm }

Cells is csv.Csv

data Sample { time: Micros, rpm: Rpm }

const too_short = Mistake { line: none, message: "it needs at least two samples" }

pub fn parse(text: Str) -> Trace {
  var samples = SampleReader(text)
  first = samples.next() else fail too_short
  second = samples.next() else fail too_short
  var ramp = Ramp { start: first.time, end: second.time, from_rpm: first.rpm, to_rpm: second.rpm }
  var ramps: List<Ramp> = [ramp]
  while samples.next() is some(sample) {
    ramp = ramp.followed_by(sample.time, sample.rpm)
    ramps.push(ramp)
  }

  ramps
}

// Gives samples whose times rise from 0, and fails at the first line that's wrong.
type SampleReader { unread: Str?, rows: csv.LineReader, last_time: Micros? = none }

fn SampleReader.new(text: Str) -> SampleReader {
  // Only a reader of lines can let the other columns share a name.
  rows = csv.named_line_reader_with(csv.Options {
    header_rules: csv.HeaderRules { duplicate_names: :first },
    max_row_bytes: system.no_limit,
  })

  SampleReader { unread: text, rows }
}

// The methods that run for every line are inline, since calls add 2% to the reader's instructions.
inline fn SampleReader.next(edit self) -> Sample? {
  while @unread is some(text) {
    (line, rest) = text.cut('\n')
    @unread = rest
    if @read_line(line.trim_suffix("\r")) is some(sample) { return sample }
  }

  none
}

// Returns none for the header or a blank line.
inline fn SampleReader.read_line(edit self, line: Str) -> Sample? {
  needs_header = @rows.names.is_empty()
  match @rows.add_line(line) {
    :row => return @sample()
    :invalid(kind) => fail @csv_mistake(kind)
    :need_input => if needs_header and not @rows.names.is_empty() { @check_header() }
  }

  // A row ends with its line, or two stray quotes would hide the samples between them.
  if @rows.end() is :invalid(kind) { fail @csv_mistake(kind) }
  none
}

fn SampleReader.check_header(self) {
  for column in csv.column_names<Cells>() {
    if @rows.names.count(name => name.trim() == column) > 1 {
      fail @mistake("two columns have the same name")
    }
  }
}

inline fn SampleReader.sample(edit self) -> Sample {
  cells = @rows.decode<Cells>(csv.RecordOptions { trim_cells: true }) catch error {
    fail @mistake("{error.column.trim()}: {error.message}")
  }

  time =
    Micros.of(cells.ms.units) else fail @mistake("a time must be from 0 to ten million seconds")
  if @last_time is none and time != 0 { fail @mistake("the first sample must be at 0 ms") }
  if @last_time is some(last) and time <= last {
    fail @mistake("each sample must be later than the one before")
  }

  @last_time = time
  Sample { time, rpm: cells.rpm }
}

fn SampleReader.mistake(self, message: Str) -> Mistake { Mistake { line: @rows.line, message } }

fn SampleReader.csv_mistake(self, kind: csv.ErrorKind) -> Mistake {
  Mistake { line: @rows.error_line(), message: "{kind.message()}" }
}
