import /src/samples { two_versions }
import ./mistake { complaint }

const whole = """
  # A comment
  teeth 60
  limit 1500rpm/s  # Another

  task fuel every 120deg at 30deg within 90deg
    version full 0.9ms
    version cheap 300us from 1500rpm
  task pedal every 10ms at 2.5ms within 5ms
    version only 1us
  """

fn trigger_of(clauses: Str) -> Trigger {
  parse("teeth 60\nlimit 1rpm/s\ntask t {clauses}\nversion v 1us").tasks[0].trigger
}

test "every part of the format is read" {
  expect parse(each(whole, "\u{feff}" + whole.replace("\n", "\r\n"))) == Plan {
    engine: Engine { places: 60, limit: 1500 },
    tasks: [
      Task {
        name: "fuel",
        trigger: :angular(Angles { period: 120, offset: 30, deadline: 90 }),
        versions: two_versions(),
      },
      Task {
        name: "pedal",
        trigger: :timed(Times { period: 10_000, offset: 2500, deadline: 5000 }),
        versions: [Version { name: "only", cost: 1, from_rpm: 0 }],
      },
    ],
  }
}

table LineEnd | text: Str {
  lf          | "\n"
  cr_lf       | "\r\n"
  cr          | "\r"
}

table Filler | text: Str {
  empty      | ""
  spaces     | " \t"
  comment    | "# task x every 1us"
}

// A line, and any lines after it that say nothing.
data Layout { tail: Filler, end: LineEnd, fillers: List<(Filler, LineEnd)> }

test "any mix of line ends gives the same tasks, and the same line for a mistake" (
  layouts: [Layout; 9],
) {
  var text = "", line_count = 0
  for index, written in whole.lines() {
    layout = layouts[index]
    add_line(edit text, written + layout.tail.text, layout.end)
    for (filler, end) in layout.fillers { add_line(edit text, filler.text, end) }
    line_count += 1 + layout.fillers.size
  }

  expect parse(text) == parse(whole)
  expect complaint(parse, text + "teeth 6") == "{line_count + 1}: the teeth were already given"
}

fn add_line(edit text: Text, line: Str, end: LineEnd) {
  // With nothing between them, a CR and an LF would be one line end.
  would_join = text.ends_with("\r") and line.is_empty() and end is :lf
  text.add(if would_join { " \n" } else { line + end.text })
}

// Apart from LF and CR, these are all the characters at which Unicode has to break a line.
const other_breaks = "\u{b}\u{c}\u{85}\u{2028}\u{2029}"

test "no line break hides a task in a comment, and no other character ends one" {
  set_time_limit(120s)
  for code in 0..0x2100 {
    char = Char.of(u32(code)) else panic("these are below the surrogates")
    text = "{whole}\n# heavy{char}task b every 1ms{char}version v 1us"
    if char is '\n' | '\r' {
      expect parse(text).tasks.map(task => task.name) == ["fuel", "pedal", "b"]
    } else if other_breaks.contains("{char}") {
      expect complaint(parse, text).starts_with("10: a comment can't hold")
    } else {
      expect parse(text) == parse(whole)
    }
  }
}

test "such a break is refused anywhere in a comment, on any line" {
  mark = each(other_breaks.char_list())
  comment = each("#{mark}", "#{mark} é", "# é # {mark}")
  for index in 0..9 {
    var lines: List<Text> = whole.lines().map(line => "{line}")
    lines[index].add(comment)
    for end in LineEnd.all {
      expect complaint(parse, lines.join(end.text)).starts_with("{index + 1}: a comment can't hold")
    }
  }
}

test "outside a comment, a form feed is a space, and the other breaks are part of a word" {
  expect complaint(parse, "\u{c}teeth\u{c}6\u{c}# six\nteeth 6")
    == "2: the teeth were already given"
  expect complaint(parse, "teeth{each("\u{b}", "\u{85}", "\u{2028}", "\u{2029}")}6")
    == "1: a line must begin with teeth, gap, limit, task or version"
}

test "the offset defaults to 0, and the deadline to the period" {
  expect trigger_of("every 90deg") == :angular(Angles { period: 90, offset: 0, deadline: 90 })
  expect trigger_of("every 9us at 2us") == :timed(Times { period: 9, offset: 2, deadline: 9 })
  expect trigger_of("every 9us within 20us") == :timed(Times { period: 9, offset: 0, deadline: 20 })
}

test "hurry may end an angle task's line, after any other clauses" {
  clauses = "every 90deg{each("", " at 6deg")}{each("", " within 30deg")}"
  :angular(angles) = trigger_of(clauses) else panic("its period is an angle")
  expect not angles.has_hurry
  expect trigger_of("{clauses} # hurry") == :angular(angles)
  expect trigger_of("{clauses} hurry  # A comment")
    == :angular(Angles { ..angles, has_hurry: true })
}

test "hurry is refused on a timed task, twice, or before another clause" {
  expect complaint(parse, "task a every 1ms{each("", " at 1ms within 1ms")} hurry")
    == "1: only an angle task can hurry"
  clauses = each("hurry hurry", "hurry at 6deg", "at 6deg hurry within 6deg", "within hurry")
  expect complaint(parse, "task a every 6deg {clauses}") == "1: {task_usage}"
}

test "a task or a version may be named hurry" {
  task = parse("teeth 60\nlimit 1rpm/s\ntask hurry every 90deg\nversion hurry 1us").tasks[0]
  expect task == Task {
    name: "hurry",
    trigger: :angular(Angles { period: 90, offset: 0, deadline: 90, has_hurry: false }),
    versions: [Version { name: "hurry", cost: 1, from_rpm: 0 }],
  }
}

test "mistakes about the engine" {
  expect complaint(parse, "") == "0: it needs a line such as: teeth 60"
  expect complaint(parse, "teeth 60") == "0: it needs a line such as: limit 1500rpm/s"
  expect complaint(parse, "teeth 60\nlimit 1rpm/s") == "0: it has no tasks"
  expect complaint(parse, "teeth {each(0, 1001)}") == "1: a wheel has 1 to 1000 teeth"
  expect complaint(parse, "teeth 6\nteeth 6") == "2: the teeth were already given"
  expect complaint(parse, "limit 1rpm/s\nlimit 1rpm/s") == "2: the limit was already given"
  expect complaint(parse, "limit 0rpm/s") == "1: the limit must be from 1rpm/s to 1000000rpm/s"
  expect complaint(parse, "limit 15") == "1: expected a whole number such as 60rpm/s, not 15"
  expect complaint(parse, "limit 15 rpm/s") == "1: expected a line such as: limit 1500rpm/s"
  expect complaint(parse, "wheel 60")
    == "1: a line must begin with teeth, gap, limit, task or version"
}

fn on_wheel(lines: Str) -> Text { "{lines}\nlimit 1rpm/s\ntask t every 1ms\nversion v 1us" }

fn missing_places(lines: Str) -> List<Int> {
  engine = parse(on_wheel(lines)).engine
  List.filled_by(engine.places, place => place).filter(place => not engine.has_tooth(place))
}

test "gaps are read in either form and in any order, and may touch" {
  expect missing_places("teeth 60-2") == [58, 59]
  expect missing_places("teeth 4-3") == [1, 2, 3]
  expect missing_places("teeth 60\ngap 2 at {each(25, 30)}deg") == [5, 6]
  expect missing_places("gap 1 at 354deg\ngap 1 at 1deg\nteeth 60") == [1, 59]
  expect missing_places("gap 1 at 342deg\nteeth 60-2\ngap 2 at 330deg") == [55, 56, 57, 58, 59]
  expect parse(whole.replace("  version cheap", "gap 1 at 6deg\nversion cheap")).tasks
    == parse(whole).tasks
}

test "mistakes in a gap" {
  line = each("teeth 60-0", "teeth 60--1", "teeth 60-", "teeth 60-2-2", "gap 0 at 6deg")
  expect complaint(parse, line) == "1: a gap must lack a whole number of teeth, and at least 1"
  expect complaint(parse, each("teeth -5", "teeth 1001-2")) == "1: a wheel has 1 to 1000 teeth"
  expect complaint(parse, "gap 2") == "1: expected a line such as: gap 2 at 30deg"
  expect complaint(parse, "gap 2 at 30") == "1: expected a whole number such as 60deg, not 30"
  expect complaint(parse, "gap 2 at 360deg") == "1: 360deg isn't from 0deg to 359deg"
  expect complaint(parse, "gap 2 at -1deg") == "1: -1deg isn't from 0deg to 359deg"
}

test "the tooth at 0 degrees can't be removed" {
  expect complaint(parse, each("teeth 1-1", "teeth 60-60", "teeth 60-61")) == "1: {gap_at_zero}"
  gap = each("1 at 0deg", "1 at 355deg", "2 at 354deg", "9223372036854775807 at 6deg")
  expect complaint(parse, on_wheel("gap {gap}\nteeth 60")) == "1: {gap_at_zero}"
}

test "a tooth that's removed twice is blamed on the later gap line, or the only one" {
  overlap = "this gap overlaps another"
  expect complaint(parse, on_wheel("gap 2 at 36deg\ngap 2 at 30deg\nteeth 60")) == "2: {overlap}"
  expect complaint(parse, on_wheel("gap 2 at 342deg\nteeth 60-2")) == "1: {overlap}"
  expect complaint(parse, on_wheel("teeth 60-2\ngap 1 at 354deg")) == "2: {overlap}"
}

test "a deadline has to be beyond a gap, on either turn" {
  degree = each(66, 426)
  start = "{whole}\ngap 2 at 66deg\ntask a every 720deg at {degree}deg within"
  expect complaint(parse, "{start} 12deg\nversion v 1us")
    == "11: no tooth would release a at {degree}deg before its deadline"
  expect complaint(parse, "{start} 13deg\nversion v 1us") == "accepted"
}

test "mistakes in a task" {
  expect complaint(parse, each("task a", "task a every 1ms within")) == "1: {task_usage}"
  expect complaint(parse, "task a every 7deg") == "1: 7deg doesn't divide the 720deg cycle"
  expect complaint(parse, "task a every 6deg at 720deg") == "1: 720deg isn't from 0deg to 719deg"
  expect complaint(parse, "task a every 6deg within 721deg")
    == "1: 721deg isn't from 1deg to 720deg"
  expect complaint(parse, "task a every 6deg at 1ms")
    == "1: expected a whole number such as 60deg, not 1ms"
  expect complaint(parse, "task a every 0ms") == "1: a period, a deadline or a cost can't be 0ms"
  expect complaint(parse, "task a every -1us") == "1: -1us isn't from 0 to ten million seconds"
  expect complaint(parse, "task a every 1.0005ms")
    == "1: expected a time such as 250us or 2.5ms, not 1.0005ms"
  expect complaint(parse, "task a\u{1b} every 1ms") == "1: a name can't have control characters"
  expect complaint(parse, "{whole}\ntask fuel every 1ms") == "10: there's already a task named fuel"
  expect complaint(parse, "{whole}\ntask a every 1ms") == "10: a has no versions"
}

test "a deadline has to be beyond the tooth that releases the task" {
  expect complaint(parse, "{whole}\ntask a every 8deg within 4deg\nversion v 1us")
    == "10: no tooth would release a at 8deg before its deadline"
  expect complaint(parse, "{whole}\ntask a every 8deg within 5deg\nversion v 1us") == "accepted"
  expect complaint(parse, "{whole}\ntask a every 720deg at 719deg within 1deg\nversion v 1us")
    == "10: no tooth would release a at 719deg before its deadline"
}

test "mistakes in a version" {
  expect complaint(parse, "version v 1us") == "1: a version must follow its task"
  expect complaint(parse, "task a every 1ms\nversion v 1us from 1rpm")
    == "2: a task's first version must be from 0rpm"
  expect complaint(parse, "{whole}\nversion v") == "10: expected: version NAME COST [from SPEED]"
  expect complaint(parse, "{whole}\nversion v 1us")
    == "10: this version must be from a higher speed than only"
  expect complaint(parse, "{whole}\nversion only 1us from 1rpm")
    == "10: pedal already has a version named only"
  expect complaint(parse, "{whole}\nversion v 1us from 20001rpm")
    == "10: a speed must be from 0rpm to 20000rpm"
}

test "a damaged file is read or refused, and never panics" (position: u16, new_byte: u8?) {
  text = whole.replace("teeth 60", each("teeth 60", "teeth 60-2\ngap 12 at 130deg"))
  var bytes = copy text.bytes
  index = Int(position) % bytes.size
  if new_byte is some(byte) { bytes[index] = byte } else { bytes.truncate(index) }
  _ = complaint(parse, bytes.utf8_lossy())
}
