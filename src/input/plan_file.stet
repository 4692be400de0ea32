// Reads the file of tasks, whose format is in README.md.
import /src/engine { AccelerationLimit, Engine, Places, degrees_per_cycle, place_for }
import /src/plan { Angles, Arc, Degree, Interval, Micros, Plan, Rpm, Task, Times, Trigger, Version }
import ./milliseconds { Milliseconds }
import ./mistake { Mistake }

// A line's words, without its comment.
data Line { number: Int, words: List<Str> }

// A task whose versions are still being read.
data Draft { line: Int, name: Text, trigger: Trigger, versions: List<Version> = [] }

// What the `teeth` line says.
data Wheel { places: Places, missing_at_end: Int }

// A `gap` line, which may come before the `teeth` line.
data Gap { line: Int, count: Int, degree: Int }

pub fn parse(text: Str) -> Plan {
  var wheel: Wheel? = none, limit: AccelerationLimit? = none
  var drafts = List<Draft>(), names = Set<Text>(), gaps = List<Gap>()
  for index, written in with_lf_ends(text.trim_prefix("\u{feff}")).lines() {
    line = Line(index + 1, written)
    match line.words {
      [] => {}
      ["teeth", word] => {
        if wheel is not none { fail line.mistake("the teeth were already given") }
        wheel = line.wheel(word)
      }
      ["gap", count, "at", angle] => gaps.push(line.gap(count, angle))
      ["limit", word] => {
        if limit is not none { fail line.mistake("the limit was already given") }
        limit = AccelerationLimit.of(line.quantity(word, "rpm/s"))
          else fail line.mistake("the limit must be from 1rpm/s to 1000000rpm/s")
      }
      ["task", name, "every", period, ..] => {
        if names.has(name) { fail line.mistake("there's already a task named {name}") }
        names.add(name)
        drafts.push(Draft {
          line: line.number,
          name: line.name(name),
          trigger: line.trigger(period),
        })
      }
      ["version", ..] => {
        if drafts.is_empty() { fail line.mistake("a version must follow its task") }
        drafts[drafts.size - 1].add_version(line)
      }
      ["teeth", ..] => fail line.mistake("expected a line such as: teeth 60")
      ["gap", ..] => fail line.mistake("expected a line such as: gap 2 at 30deg")
      ["limit", ..] => fail line.mistake("expected a line such as: limit 1500rpm/s")
      ["task", ..] => fail line.mistake(task_usage)
      else => fail line.mistake("a line must begin with teeth, gap, limit, task or version")
    }
  }

  given = wheel else fail Mistake { line: none, message: "it needs a line such as: teeth 60" }
  engine = Engine {
    places: given.places,
    is_missing: given.missing_teeth(gaps),
    limit: limit
      else fail Mistake { line: none, message: "it needs a line such as: limit 1500rpm/s" },
  }

  if drafts.is_empty() { fail Mistake { line: none, message: "it has no tasks" } }
  Plan { engine, tasks: drafts.map(draft => draft.finish(engine)) }
}

// A CR on its own ends a line here, but not in `Str.lines`.
fn with_lf_ends(text: Str) -> Text { text.replace("\r\n", "\n").replace("\r", "\n") }

fn Line.new(number: Int, written: Str) -> Line {
  (content, comment) = written.cut('#')
  line = Line { number, words: content.words().list() }
  for char in (comment else "").chars {
    // Some editors start a new line at these, so a task after one wouldn't look like a comment.
    if char is '\u{b}' | '\u{c}' | '\u{85}' | '\u{2028}' | '\u{2029}' {
      code = Int(char).hex(4).upper_ascii()
      fail line.mistake("a comment can't hold U+{code}, which may look like a line end")
    }
  }

  line
}

const gap_at_zero = "a gap can't take in 0 or 360 degrees"

// Reads a word such as 60 or 60-2.
fn Line.wheel(self, word: Str) -> Wheel {
  (total, missing): (Str, Str?) = if word.starts_with("-") { (word, none) } else { word.cut('-') }
  places = Places.of(@quantity(total, "")) else fail @mistake("a wheel has 1 to 1000 teeth")
  missing_at_end = if missing is some(count) { @gap_size(count) } else { 0 }
  if missing_at_end >= places { fail @mistake(gap_at_zero) }
  Wheel { places, missing_at_end }
}

fn Line.gap(self, count: Str, angle: Str) -> Gap {
  gap = Gap { line: @number, count: @gap_size(count), degree: @quantity(angle, "deg") }
  if not (0 <= gap.degree < 360) { fail @mistake("{angle} isn't from 0deg to 359deg") }
  gap
}

fn Line.gap_size(self, word: Str) -> Int {
  if word.to_int() is some(count) and count >= 1 { return count }
  fail @mistake("a gap must lack a whole number of teeth, and at least 1")
}

// The wheel's own gap goes first, so that a clash is always blamed on the later `gap` line.
fn Wheel.missing_teeth(self, gaps: [Gap]) -> List<Bool> {
  var is_missing = List.filled_by(@places, place => place >= @places - @missing_at_end)
  for Gap { line, count, degree } in gaps {
    first = place_for(degree * @places)
    if first == 0 or count > @places - first { fail Mistake { line, message: gap_at_zero } }
    for place in first..first + count {
      if is_missing[place] { fail Mistake { line, message: "this gap overlaps another" } }
      is_missing[place] = true
    }
  }

  // This leaves a whole wheel's list empty, which `Engine.places_to_tooth` counts on for speed.
  while is_missing.last() == false { _ = is_missing.pop() }
  is_missing
}

const task_usage = "expected: task NAME every PERIOD [at OFFSET] [within DEADLINE] [hurry]"

fn Line.trigger(self, period: Str) -> Trigger {
  is_angle = period.ends_with("deg")
  zero: Str = if is_angle { "0deg" } else { "0us" }
  has_hurry = @words[4..].last() == "hurry"
  (offset, deadline) = match @words[4..@words.size - Int(has_hurry)] {
    [] => (zero, period)
    ["at", start] => (start, period)
    ["within", allowed] => (zero, allowed)
    ["at", start, "within", allowed] => (start, allowed)
    else => fail @mistake(task_usage)
  }

  if is_angle {
    return :angular(Angles { ..@angles(period, offset, deadline), has_hurry })
  }

  if has_hurry { fail @mistake("only an angle task can hurry") }
  :timed(Times { period: @interval(period), offset: @time(offset), deadline: @interval(deadline) })
}

fn Line.angles(self, period_word: Str, offset_word: Str, deadline_word: Str) -> Angles {
  period = @arc(period_word)
  if degrees_per_cycle % period != 0 {
    fail @mistake("{period_word} doesn't divide the 720deg cycle")
  }

  offset = Degree.of(@quantity(offset_word, "deg"))
    else fail @mistake("{offset_word} isn't from 0deg to 719deg")
  Angles { period, offset, deadline: @arc(deadline_word) }
}

fn Draft.add_version(edit self, line: Line) {
  (name, cost, speed) = match line.words[1..] {
    [name, cost] => (name, cost, 0)
    [name, cost, "from", word] => (name, cost, line.quantity(word, "rpm"))
    else => fail line.mistake("expected: version NAME COST [from SPEED]")
  }

  from_rpm = Rpm.of(speed) else fail line.mistake("a speed must be from 0rpm to 20000rpm")
  if @versions.is_empty() and from_rpm > 0 {
    fail line.mistake("a task's first version must be from 0rpm")
  }

  if @versions.last() is some(slower) and from_rpm <= slower.from_rpm {
    fail line.mistake("this version must be from a higher speed than {slower.name}")
  }

  if @versions.any(version => version.name == name) {
    fail line.mistake("{@name} already has a version named {name}")
  }

  @versions.push(Version { name: line.name(name), cost: line.interval(cost), from_rpm })
}

fn Draft.finish(self, engine: Engine) -> Task {
  if @versions.is_empty() {
    fail Mistake { line: @line, message: "{@name} has no versions" }
  }

  if @trigger is :angular(angles) and angles.blind_angle(engine) is some(degree) {
    message = "no tooth would release {@name} at {degree}deg before its deadline"
    fail Mistake { line: @line, message }
  }

  Task { name: @name, trigger: @trigger, versions: @versions }
}

fn Line.name(self, word: Str) -> Text {
  if word.chars.any(char => char.is_unsafe_to_print()) {
    fail @mistake("a name can't have control characters")
  }

  word
}

fn Line.arc(self, word: Str) -> Arc {
  Arc.of(@quantity(word, "deg")) else fail @mistake("{word} isn't from 1deg to 720deg")
}

fn Line.interval(self, word: Str) -> Interval {
  Interval.of(@time(word)) else fail @mistake("a period, a deadline or a cost can't be {word}")
}

fn Line.time(self, word: Str) -> Micros {
  micros = micros_in(word) else fail @mistake("expected a time such as 250us or 2.5ms, not {word}")
  Micros.of(micros) else fail @mistake("{word} isn't from 0 to ten million seconds")
}

fn micros_in(word: Str) -> Int? {
  if word.strip_suffix("ms") is some(number) { return Milliseconds.read(number)?.units }
  (try word.strip_suffix("us")).to_int()
}

fn Line.quantity(self, word: Str, unit: Str) -> Int {
  word.strip_suffix(unit)?.to_int()
    else fail @mistake("expected a whole number such as 60{unit}, not {word}")
}

fn Line.mistake(self, message: Str) -> Mistake { Mistake { line: @number, message } }
