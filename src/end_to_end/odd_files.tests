// Unusual line ends, quotes and encodings that are accepted, and don't change the answer.
import server/scenarios { CommandResult }
import /src/main { run_on }
import ./inputs { degree_sign, fuel_and_pedal, pedal, slow_report, steady, triple }

test "a task is run after a comment that ends in a lone CR" with scenarios {
  tasks = "teeth 60\nlimit 1500rpm/s\ntask a every 10ms\n  version only 1ms\n"
    + "# heavy\rtask b every 10ms\r  version only 20ms\r"
  stdout = """
    task  version  released  met  missed  overtaken  unfinished
    a     only           10   10       0          0           0
    b     only           10    0      10          0           0

    The trace stays within the limit of 1500 rpm/s.

    10 deadlines were missed:
             rpm    rpm/s  task  version  misses  first at ms  most work left
    1000 to 1099  0 to 99  b     only         10       10.000        11000 us

    """
  expect run_on(tasks, steady) == CommandResult { exit_code: 1, stdout }
}

test "quotes that close on their line hide no sample" with scenarios {
  stdout = """
    task       version  released  met  missed  overtaken  unfinished
    injection  triple        188  174      14          0           0

    The trace stays within the limit of 1500 rpm/s.

    14 deadlines were missed:
             rpm         rpm/s  task       version  misses  first at ms  most work left
    1600 to 1699  -800 to -701  injection  triple        2     2068.119            8 us
    1600 to 1699    700 to 799  injection  triple        1     1928.884            8 us
    1700 to 1799  -800 to -701  injection  triple        5     2009.994          127 us
    1700 to 1799    700 to 799  injection  triple        6     1940.635          127 us

    """
  tasks = "teeth 60\nlimit 1500rpm/s\n\u{c}\n# The\tcylinders\n{triple}"
  speeds =
    "ms,rpm,note\n0,1000,\"flat, dry\"\n1000,1000,\"\"\"\"\n2000,1750,\"\"\"\"\n3000,1000,easing"
  expect run_on(tasks, speeds) == CommandResult { exit_code: 1, stdout }
}

test "a lone CR in a quoted cell is accepted, and ends no line" with scenarios {
  speeds = "ms,rpm,note\n0,1000,flat\n10,1000,\"foot of\rthe hill\"\n30,1000,easing\n"
  stdout = """
    task   version  released  met  missed  overtaken  unfinished
    pedal  slow            3    3       0          0           0
    pedal  fast            0    0       0          0           0

    The trace stays within the limit of 1500 rpm/s.

    No deadline was missed.

    """
  expect run_on(pedal, speeds) == CommandResult { stdout }
}

test "byte-order marks, CR LFs, spaces and repeated other columns are accepted" with scenarios {
  tasks = "\u{feff}" + pedal.replace("\n", "\r\n")
  speeds = "\u{feff}rpm, temp, temp, ms\r\n2000, 80, 91, 0\r\n2000, 80, 92, 25.5\r\n"
  stdout = """
    task   version  released  met  missed  overtaken  unfinished
    pedal  slow            0    0       0          0           0
    pedal  fast            3    3       0          0           0

    The trace stays within the limit of 1500 rpm/s.

    No deadline was missed.

    """
  expect run_on(tasks, speeds) == CommandResult { stdout }
}

test "a trace runs the same with a column whose heading isn't UTF-8" with scenarios {
  logged = concat(["ms,rpm,coolant ", degree_sign, "C\n0,1000,80\n100,1000,80\n"])
  plain = run_on(fuel_and_pedal, steady, options: "--log")
  expect plain.stderr == ""
  expect run_on(fuel_and_pedal, logged, options: "--log") == plain
}

type Accented = u8 where it >= 128

// Text in a column that isn't read, by its codes in Latin-1.
data Note { codes: List<Accented>, is_quoted: Bool }

fn Note.written(self, is_utf8: Bool) -> List<u8> {
  var letters = List<u8>()
  for code in @codes {
    if is_utf8 { letters.extend("{Char(code)}") } else { letters.push(code) }
  }

  if @is_quoted { concat(["\"", letters, ",", letters, "\""]) } else { letters }
}

test "other columns change nothing, whether they're in UTF-8 or Latin-1" (notes: [[Note; 3]; 3])
    with scenarios {
  set_time_limit(120s)
  for is_utf8 in [true, false] {
    var file = List<u8>()
    for row, (ms, rpm) in [("ms", "rpm"), ("0", "1000"), ("65", "1000")] {
      cells = notes[row].map(note => note.written(is_utf8))
      file += concat([cells[0], ",{ms},", cells[1], ",{rpm},", cells[2], "\n"])
    }

    expect run_on(fuel_and_pedal, file) == CommandResult { exit_code: 1, stdout: slow_report }
  }
}
