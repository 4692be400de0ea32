// Reads a speed trace, which is a CSV file with the columns `ms` and `rpm`.
import csv
import system
import /src/plan { Micros, Rpm }
import /src/shaft { Ramp }
import /src/speed_trace { Trace }
import ./mistake { Mistake }

type Milliseconds = Decimal(3)

data Sample { ms: Milliseconds, rpm: Rpm }

Sample is csv.Csv

pub fn parse(text: Str) -> Trace {
  ramps = read_ramps(text) catch e {
    match e {
      Mistake(mistake) => fail mistake
      csv.ParseError(error) => fail Mistake { line: error.line, message: "{error.kind.message()}" }
      csv.RecordError(error) => fail Mistake {
        line: error.line,
        message: "{error.column.trim()}: {error.message}",
      }
    }
  }

  if ramps.is_empty() {
    fail Mistake { line: none, message: "it needs at least two samples" }
  }

  ramps
}

fn read_ramps(text: Str) -> List<Ramp> {
  var first_rpm: Rpm? = none, ramps = List<Ramp>()
  each_sample(text, (line, end, to_rpm) => {
    from_rpm = first_rpm else {
      if end != 0 {
        fail Mistake { line, message: "the first sample must be at 0 ms" }
      }

      first_rpm = to_rpm
      return
    }

    if end <= (ramps.last()?.end else 0) {
      fail Mistake { line, message: "each sample must be later than the one before" }
    }

    ramps.push(ramps.last()?.followed_by(end, to_rpm) else Ramp { start: 0, end, from_rpm, to_rpm })
  })

  ramps
}

// Passes on each sample's line, time and speed.
fn each_sample(text: Str, handle: fn(Int, Micros, Rpm) fails Mistake) {
  // Only a reader of lines can let the other columns share a name.
  var reader = csv.named_line_reader_with(csv.Options {
    header_rules: csv.HeaderRules { duplicate_names: :first },
    max_row_bytes: system.no_limit,
  })

  var has_header = false
  for line in text.split('\n') {
    match reader.add_line(line.trim_suffix("\r")) {
      :invalid(kind) => fail csv.ParseError { line: reader.error_line(), kind }
      :need_input => if not has_header and not reader.names.is_empty() {
        has_header = true
        check_header(reader)
      }
      :row => {
        sample = reader.decode<Sample>(csv.RecordOptions { trim_cells: true })
        time = Micros.of(sample.ms.units) else fail Mistake {
          line: reader.line,
          message: "a time must be from 0 to ten million seconds",
        }

        handle(reader.line, time, sample.rpm)
      }
    }

    // A row ends with its line, or two stray quotes would hide the samples between them.
    if reader.end() is :invalid(kind) { fail csv.ParseError { line: reader.error_line(), kind } }
  }
}

fn check_header(reader: csv.LineReader) {
  for column in csv.column_names<Sample>() {
    if reader.names.count(name => name.trim() == column) > 1 {
      fail csv.ParseError { line: reader.line, kind: :duplicate_column }
    }
  }
}
