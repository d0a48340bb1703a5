// A run's path through a test's marks, and the rule for when a rerun has strayed from it.

part proofs/text

// One visit to a mark, and whether the operation was made to fail.
pub data Step { mark: Text, is_fault: Bool = false }

// The steps that a run has to take. A closed schedule is a whole run. After the steps of an open
// one, the run may go on to any marks, and none of them fails.
pub data Schedule { steps: List<Step>, is_open: Bool = false }

pub fn Schedule.fault_count(self) -> Size { @steps.count(step => step.is_fault) }

// For trying a fix: the same faults, after which the mended code may recover in its own way.
pub fn Schedule.through_last_fault(self) -> Schedule {
  claim result.is_open and result.steps.is_prefix_of(@steps)
  claim every at in result.steps.size..@steps.size { not @steps[at].is_fault }
  claim if result.steps.last() is some(step) { step.is_fault }

  Schedule { steps: copy @steps[..@size_through_last_fault()], is_open: true }
}

internal fn Schedule.size_through_last_fault(self) -> Size {
  if @steps.find_last_where(step => step.is_fault) is some(last) { last + 1 } else { 0 }
}

// A rerun didn't follow its schedule. The position is the index of the first step that differs.
pub data Nondeterminism {
  schedule: Schedule,
  position: Size,
  expected: Text?,  // The mark that was recorded there, or none if the recorded run had ended.
  found: Text?,     // The mark that the rerun visited, or none if it had ended.
}

Nondeterminism is Shown {
  fn text(self) -> Text {
    "nondeterminism at step {@position + 1}: expected {describe(@expected)}, "
      + "but found {describe(@found)}, while following {@schedule}"
  }
}

fn describe(mark: Text?) -> Text {
  if mark is some(name) { "the mark '{escape(name)}'" } else { "the end of the run" }
}

// Whether a run that took these steps followed the schedule.
pub spec fn Schedule.allows(self, path: [Step]) -> Bool {
  (if @is_open { path.size >= @steps.size } else { path.size == @steps.size })
    and (every at in 0..@steps.size { path[at] == @steps[at] })
    and (every at in @steps.size..path.size { not path[at].is_fault })
}

// Whether each step failed exactly when the schedule has a fault of that name at that position.
pub spec fn Schedule.answered(self, path: [Step]) -> Bool {
  every at, step in path {
    step.is_fault == (@steps.get(at) == Step { mark: step.mark, is_fault: true })
  }
}

// Whether the two paths are the same up to the position, and then go on as this says they did.
pub spec fn Nondeterminism.tells_apart(self, recorded: [Step], rerun: [Step]) -> Bool {
  @position <= min(recorded.size, rerun.size)
    and (every at in 0..@position { recorded[at] == rerun[at] })
    and @expected == recorded.get(@position)?.mark
    and @found == rerun.get(@position)?.mark
    and @expected != @found
}

internal fn Schedule.verify(self, path: [Step]) fails Nondeterminism {
  claim fails == not @allows(path)
  claim if fails problem and @answered(path) {
    problem.schedule == self
      and problem.tells_apart(@steps, path)
      and (problem.position < @steps.size or not @is_open)
  }

  position = @first_difference(path) else return
  fail Nondeterminism {
    schedule: self,
    position,
    expected: @steps.get(position)?.mark,
    found: path.get(position)?.mark,
  }
}

fn Schedule.first_difference(self, path: [Step]) -> Size? {
  for position, step in path {
    is_allowed = if position < @steps.size {
      step == @steps[position]
    } else {
      @is_open and not step.is_fault
    }

    if not is_allowed { return position }
  }

  if path.size < @steps.size { path.size } else { none }
}

// A schedule's text is one line, such as "charge > !ticket > refund > end", where ! marks a fault.
// An open one finishes with "any" instead. Without either, a line that lost its end in being copied
// would be read as a shorter schedule. Neither may be "...", which a log adds when it cuts a line.
const separator = " > "
const closed_ending = "end"
const open_ending = "any"

// How an empty first mark is written. It's a broken escape, so it can't be any other mark.
const empty_first_word = "%empty"

pub Schedule is Shown, FromText {
  fn text(self) -> Text {
    claim result == @spelling()

    var line = ""
    for at, step in @steps {
      line.add(if at == 0 { step.first_word() } else { step.word() })
      line.add(separator)
    }

    line + if @is_open { open_ending } else { closed_ending }
  }

  fn read(text: Str) -> Schedule? { Schedule.parse(text) }
}

// A word that would begin like an ending has its first letter escaped, or a line that was cut there
// would seem whole.
fn Step.word(self) -> Text {
  claim result == word_of(self)

  mark = escape(@mark)
  if @is_fault { return "!" + mark }
  if mark.starts_with(closed_ending) or mark.starts_with(open_ending) {
    return mark[..1].percent_encode(keep: nothing) + mark[1..]
  }

  mark
}

// A line can't begin with a space, which would be read as an indent.
fn Step.first_word(self) -> Text {
  claim result == first_word_of(self)

  word = @word()
  if word.is_empty() { return empty_first_word }
  if word.starts_with(" ") { "%20" + word[1..] } else { word }
}

pub spec fn Schedule.spelling(self) -> [u8] {
  line_of(@steps) + if @is_open { open_ending.bytes } else { closed_ending.bytes }
}

spec fn line_of(steps: [Step]) -> [u8] {
  first = steps.first() else return []
  first_word_of(first) + separator.bytes + spelling_of(steps[1..])
}

spec fn spelling_of(steps: [Step]) -> [u8] {
  steps.flat_map(step => word_of(step) + separator.bytes)
}

spec fn word_of(step: Step) -> [u8] {
  mark = step.mark.bytes.percent_encoded(unescaped, false)
  if step.is_fault { return "!".bytes + mark }
  if "end".bytes.is_prefix_of(mark) { return "%65".bytes + mark[1..] }
  if "any".bytes.is_prefix_of(mark) { return "%61".bytes + mark[1..] }
  mark
}

spec fn first_word_of(step: Step) -> [u8] {
  word = word_of(step)
  if word.is_empty() { return empty_first_word.bytes }
  if word[0] == ' ' { "%20".bytes + word[1..] } else { word }
}

// Whether the byte belongs to a space, a tab, a line break, a form feed, a no-break space or a byte
// order mark.
spec fn is_ignored(text: [u8], at: Int) -> Bool {
  text.get(at) is some(' ' | '\t' | '\n' | '\r' | 12)
    or has_no_break_space(text, at)
    or has_no_break_space(text, at - 1)
    or has_byte_order_mark(text, at)
    or has_byte_order_mark(text, at - 1)
    or has_byte_order_mark(text, at - 2)
}

spec fn has_no_break_space(text: [u8], at: Int) -> Bool {
  text.get(at) == 0xC2 and text.get(at + 1) == 0xA0
}

spec fn has_byte_order_mark(text: [u8], at: Int) -> Bool {
  text.get(at) == 0xEF and text.get(at + 1) == 0xBB and text.get(at + 2) == 0xBF
}

// Whether the text only has ignored characters before the start, and from the end on.
spec fn has_margins(text: [u8], start: Int, end: Int) -> Bool {
  0 <= start <= end <= text.size
    and (every at in 0..start { is_ignored(text, at) })
    and every at in end..text.size { is_ignored(text, at) }
}

// Reads what a schedule prints, or returns none if the text isn't a schedule. ASCII whitespace,
// no-break spaces and byte order marks are ignored before and after the line.
pub fn Schedule.parse(text: Str) -> Schedule? {
  claim every schedule: Schedule, start: Int, end: Int {
    if has_margins(text, start, end) and text.bytes[start..end] == schedule.spelling() {
      result == schedule
    }
  } by {
    begins_without_a_space(schedule)
    splits_into_words(schedule)
  }

  // Text that has lost its end is never read as some other schedule.
  claim every schedule: Schedule, start: Int, end: Int {
    if has_margins(text, start, end)
        and text.bytes[start..end].is_prefix_of(schedule.spelling())
        and text.bytes[start..end] != schedule.spelling() {
      result is none
    }
  } by {
    begins_without_a_space(schedule)
    cut_text_has_no_ending(schedule, without_margins(text).bytes)
  }

  var words = without_margins(text).split_text(separator), steps = List<Step>()
  ending = try words.pop()
  if ending != closed_ending and ending != open_ending { return none }
  if words.first() == empty_first_word { words[0] = "" }
  for at, word in words {
    invariant steps.size == at and every done, step in steps { reads_as(words[done], step) }

    escaped = word.trim_prefix("!")
    if escaped.bytes.any(c => signs_of_damage.has(c)) { return none }
    mark = try escaped.percent_decode()
    steps.push(Step { mark, is_fault: word.starts_with("!") })
  }

  Schedule { steps, is_open: ending == open_ending }
}

// A web page may indent with no-break spaces, and a file may begin with a byte order mark.
const ignored: List<Text> = [" ", "\t", "\n", "\r", "\u{c}", "\u{a0}", "\u{feff}"]

fn without_margins(text: Str) -> Str {
  claim every start: Int, end: Int {
    if has_margins(text, start, end) and (start == end or is_visible(text, start)) {
      result.bytes.is_prefix_of(text.bytes[start..end])
        and if is_visible(text, end - 1) { result.bytes == text.bytes[start..end] }
    }
  }

  var first = 0, last = text.size
  while size_ignored_from(text, first) is some(size) {
    invariant has_margins(text, first, text.size) and text.is_boundary(first)

    first += size
  }

  while last > first and size_ignored_before(text, last) is some(size) {
    invariant has_margins(text, first, last) and text.is_boundary(last)

    last -= size
  }

  text[first..last]
}

fn size_ignored_from(text: Str, at: Size) -> Size? {
  claim if result is some(size) {
    text.is_boundary(at + size) and every each in at..at + size { is_ignored(text, each) }
  } else {
    not is_ignored(text, at)
  }

  rest = text[at..]
  ignored.first_where(blank => rest.starts_with(blank))?.size
}

fn size_ignored_before(text: Str, at: Size) -> Size? {
  claim if result is some(size) {
    text.is_boundary(at - size) and every each in at - size..at { is_ignored(text, each) }
  } else {
    not is_ignored(text, at - 1)
  }

  rest = text[..at]
  ignored.first_where(blank => rest.ends_with(blank))?.size
}

// A mark only has one of these unescaped if the text was wrapped, joined to another line or
// copied with its verdict. Reading it would lose a step or a fault, and a replay would then blame
// the test.
const signs_of_damage = ascii_set_where(c => c < ' ' or c == '!' or c == '>')

// Besides the format's own characters, this leaves out those that would stop a schedule from being
// pasted into a string literal.
const unescaped = ascii_set_where(c => c is ' '..='~' and not "!>%\"'`\\\{}".has(c))
const nothing = ascii_set("")

fn escape(mark: Str) -> Text { mark.percent_encode(keep: unescaped) }
