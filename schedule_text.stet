// Writes a schedule as text, and reads it back. The terms of the claims are in text_rules.stet.
part of schedule

// A schedule's text is one line, such as "charge > !ticket > refund > end", where ! marks a fault.
// An open one finishes with "any" instead. Without either, a line that lost its end in being copied
// would be read as a shorter schedule. Neither may be "...", which a log adds when it cuts a line.
const separator = " > "
const closed_ending = "end"
const open_ending = "any"

// How an empty first mark is written. It's a broken escape, so it can't be any other mark.
const empty_first_word = "%empty"

// The characters that a mark keeps, while the rest are written as %XX. Besides the format's own
// characters, this leaves out those that would stop a schedule from being pasted into a string
// literal.
const unescaped = ascii_set_where(c => c is ' '..='~' and not "!>%\"'`\\\{}".has(c))

// What percent_encode is told to keep where even a letter has to be escaped.
const no_characters = ascii_set("")

// A mark only has one of these unescaped if the text was wrapped, joined to another line or
// copied with its verdict. Reading it would lose a step or a fault, and a replay would then blame
// the test.
const signs_of_damage = ascii_set_where(c => c < ' ' or c == '!' or c == '>')

// What may come before and after the line. A web page may indent with no-break spaces, and a file
// may begin with a byte order mark.
const ignored: List<Text> = [" ", "\t", "\n", "\r", "\u{c}", "\u{a0}", "\u{feff}"]

pub Schedule is Shown, FromText {
  fn text(self) -> Text {
    claim result == @spelling()

    var line = ""
    for at, step in @steps {
      line.add(if at == 0 { step.first_word() } else { step.word() })
      line.add(separator)
    }

    line + if @is_open { open_ending } else { closed_ending }
  }

  fn read(text: Str) -> Schedule? { Schedule.parse(text) }
}

// A word that would begin like an ending has its first letter escaped, or a line that was cut there
// would seem whole.
fn Step.word(self) -> Text {
  claim result == word_of(self)

  mark = escape(@mark)
  if @is_fault { return "!" + mark }
  if mark.starts_with(closed_ending) or mark.starts_with(open_ending) {
    return mark[..1].percent_encode(keep: no_characters) + mark[1..]
  }

  mark
}

// A line can't begin with a space, which would be read as an indent.
fn Step.first_word(self) -> Text {
  claim result == first_word_of(self)

  word = @word()
  if word.is_empty() { return empty_first_word }
  if word.starts_with(" ") { "%20" + word[1..] } else { word }
}

fn escape(mark: Str) -> Text { mark.percent_encode(keep: unescaped) }

// Reads what a schedule prints, or returns none if the text isn't a schedule. ASCII whitespace,
// no-break spaces and byte order marks are ignored before and after the line.
pub fn Schedule.parse(text: Str) -> Schedule? {
  claim every schedule: Schedule, start: Int, end: Int {
    if has_margins(text, start, end) and text.bytes[start..end] == schedule.spelling() {
      result == schedule
    }
  } by {
    begins_without_a_space(schedule)
    splits_into_words(schedule)
  }

  // Text that has lost its end is never read as some other schedule.
  claim every schedule: Schedule, start: Int, end: Int {
    if has_margins(text, start, end)
        and text.bytes[start..end].is_prefix_of(schedule.spelling())
        and text.bytes[start..end] != schedule.spelling() {
      result is none
    }
  } by {
    begins_without_a_space(schedule)
    cut_text_has_no_ending(schedule, without_margins(text).bytes)
  }

  var words = without_margins(text).split_text(separator), steps = List<Step>()
  ending = try words.pop()
  if ending != closed_ending and ending != open_ending { return none }
  if words.first() == empty_first_word { words[0] = "" }
  for at, word in words {
    invariant steps.size == at and every done, step in steps { reads_as(words[done], step) }

    escaped = word.trim_prefix("!")
    if escaped.bytes.any(c => signs_of_damage.has(c)) { return none }
    mark = try escaped.percent_decode()
    steps.push(Step { mark, is_fault: word.starts_with("!") })
  }

  Schedule { steps, is_open: ending == open_ending }
}

fn without_margins(text: Str) -> Str {
  claim every start: Int, end: Int {
    if has_margins(text, start, end) and (start == end or is_visible(text, start)) {
      result.bytes.is_prefix_of(text.bytes[start..end])
        and if is_visible(text, end - 1) { result.bytes == text.bytes[start..end] }
    }
  }

  var first = 0, last = text.size
  while size_ignored_from(text, first) is some(size) {
    invariant has_margins(text, first, text.size) and text.is_boundary(first)

    first += size
  }

  while last > first and size_ignored_before(text, last) is some(size) {
    invariant has_margins(text, first, last) and text.is_boundary(last)

    last -= size
  }

  text[first..last]
}

fn size_ignored_from(text: Str, at: Size) -> Size? {
  claim if result is some(size) {
    text.is_boundary(at + size) and every each in at..at + size { is_ignored(text, each) }
  } else {
    not is_ignored(text, at)
  }

  rest = text[at..]
  ignored.first_where(blank => rest.starts_with(blank))?.size
}

fn size_ignored_before(text: Str, at: Size) -> Size? {
  claim if result is some(size) {
    text.is_boundary(at - size) and every each in at - size..at { is_ignored(text, each) }
  } else {
    not is_ignored(text, at - 1)
  }

  rest = text[..at]
  ignored.first_where(blank => rest.ends_with(blank))?.size
}
