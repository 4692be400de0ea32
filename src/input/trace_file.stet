// Reads a speed trace, which is a CSV file with the columns `ms` and `rpm`.
import csv
import /src/plan { Micros, Rpm }
import /src/shaft { Ramp }
import /src/simulation { Trace }
import ./mistake { Mistake }

type Milliseconds = Decimal(3)

data Sample { ms: Milliseconds, rpm: Rpm }

Sample is csv.Csv

pub fn parse(text: Str) -> Trace {
  ramps = read_ramps(text) catch e {
    match e {
      Mistake(mistake) => fail mistake
      csv.ParseError(error) => fail Mistake { line: error.line, message: "{error.kind.message()}" }
      csv.RecordError(error) => fail Mistake {
        line: error.line,
        message: "{error.column}: {error.message}",
      }
    }
  }

  if ramps.is_empty() {
    fail Mistake { line: none, message: "it needs at least two samples" }
  }

  ramps
}

fn read_ramps(text: Str) -> List<Ramp> {
  var reader = csv.named_reader(text, ','), ramps = List<Ramp>()
  reader.rename_columns(name => name.trim())
  (start, from_rpm) = next_sample(edit reader) else return ramps
  if start != 0 {
    fail Mistake { line: reader.line, message: "the first sample must be at 0 ms" }
  }

  while next_sample(edit reader) is some((end, to_rpm)) {
    if end <= (ramps.last()?.end else start) {
      fail Mistake { line: reader.line, message: "each sample must be later than the one before" }
    }

    ramps.push(ramps.last()?.followed_by(end, to_rpm) else Ramp { start, end, from_rpm, to_rpm })
  }

  ramps
}

fn next_sample(edit reader: csv.Reader) -> (Micros, Rpm)? {
  if not reader.next() { return none }
  sample = reader.decode<Sample>(csv.RecordOptions { trim_cells: true })
  time = Micros.of(sample.ms.units)
    else fail Mistake { line: reader.line, message: "a time must be from 0 to ten million seconds" }
  (time, sample.rpm)
}
