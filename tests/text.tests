// How a schedule is written and read. margins.tests has what may surround its line.
import fault_explorer { Schedule }
import ./helpers { fault, pass }

test "a schedule prints as one line" {
  schedule = Schedule { steps: [pass("charge card"), fault("ticket"), pass("refund")] }
  expect "{schedule}" == "charge card > !ticket > refund > end"
  expect "{Schedule { steps: [fault("a > b!\n")], is_open: true }}" == "!a %3E b%21%0A > any"
  expect "{Schedule { steps: [] }}" == "end"
}

test "any schedule reads back from its text" (schedule: Schedule) {
  expect Schedule.parse("{schedule}") == schedule
}

test "a schedule can be read wherever any FromText can" (schedule: Schedule) {
  expect Schedule.read("{schedule}") == schedule
}

test "marks that look like the format read back too" {
  marks = ["", " ", "!", " > ", ">", "end", "any", "...", "%41", "+", "支払い\r\n"]
  for first in marks {
    for second in marks {
      schedule = Schedule { steps: [pass(first), fault(second), pass(second)] }
      expect Schedule.parse("{schedule}") == schedule
    }
  }
}

test "a mark that begins like an ending is escaped, but is read either way" {
  schedule = Schedule { steps: [pass("end turn"), pass("any"), fault("end turn"), pass("send")] }
  expect "{schedule}" == "%65nd turn > %61ny > !end turn > send > end"
  expect Schedule.parse("end turn > any > !end turn > send > end") == schedule
}

test "a mark that's typed by hand needn't escape what has only one meaning" {
  expect Schedule.parse("!user's 支払い > end") == Schedule { steps: [fault("user's 支払い")] }
}

test "an escape is read in either case and written in capitals, and a plus is itself" {
  schedule = try Schedule.parse("caf%c3%a9 > !a+b > end")
  expect schedule == Schedule { steps: [pass("café"), fault("a+b")] }
  expect "{schedule}" == "caf%C3%A9 > !a+b > end"
}

test "what would break a string literal is escaped" {
  expect "{Schedule { steps: [pass("a\"'`\\\{}")] }}" == "a%22%27%60%5C%7B%7D > end"
}

test "text that's cut short or badly escaped isn't a schedule" {
  expect Schedule.parse(each("", "charge > !ticket", "charge > ", "%f > end", "%ff > end")) is none
}

test "a first mark that's empty or begins with a space is written so that an indent can't hide it" {
  (mark, word) = each(("", "%empty"), (" ", "%20"), (" a", "%20a"), (" end", "%20end"))
  schedule = Schedule { steps: [pass(mark), fault("b")] }
  expect "{schedule}" == "{word} > !b > end"

  text = "{each("", "  ")}{schedule}"
  expect Schedule.parse(text) == schedule
  for size in 0..text.size { expect Schedule.parse(text[..size]) is none }
}

test "such a mark is written as it is if it's a fault or a later step" {
  expect "{Schedule { steps: [fault(" a"), pass(""), pass(" a")] }}" == "! a >  >  a > end"
  expect "{Schedule { steps: [fault("")] }}" == "! > end"
  expect Schedule.parse(each("a > %empty > end", "!%empty > end")) is none
  expect Schedule.parse("%25empty > end") == Schedule { steps: [pass("%empty")] }
}

test "a verdict that's copied in front of a schedule joins its first mark, unless that's a fault" {
  expect Schedule.parse("  money_lost: charge > end")
    == Schedule { steps: [pass("money_lost: charge")] }
  expect Schedule.parse("  money_lost: !charge > end") is none
}

test "text that was quoted, wrapped or run together in being copied isn't a schedule" {
  expect Schedule.parse(each("> charge > end", "  > charge > end")) is none
  expect Schedule.parse("charge > !ticket >\n  !refund > end") is none
  expect Schedule.parse("charge >\n!ticket > end") is none
  expect Schedule.parse("hold\nseat > end") is none
  expect Schedule.parse("!charge > end\ncharge > !ticket > end") is none
}

// What the format is made of, to draw text that's nearly a schedule.
pub table Piece | text: Str {
  name          | "write"
  separator     | " > "
  fault         | "!"
  arrow         | ">"
  space         | " "
  tab           | "\t"
  feed          | "\n"
  carriage      | "\r"
}

pub fn joined(pieces: [Piece]) -> Text { pieces.map(piece => piece.text).join("") }

test "text is only read as a schedule that has all of its steps and faults" (pieces: List<Piece>) {
  text = joined(pieces) + " > end"
  if Schedule.parse(text) is some(schedule) {
    expect schedule.steps.size == text.count(">")
    expect schedule.fault_count() == text.count("!")
    line = text.trim_start()
    expect not line.has('\n') and not line.has('\r') and not line.has('\t')
  }
}

test "text that's cut inside a mark that begins like an ending isn't a schedule" {
  mark = each("end transaction", "any replica")
  text = "{Schedule { steps: [pass("begin"), pass(mark), fault("sync")] }}"
  expect Schedule.parse(text[.."begin > end".size]) is none
}

test "a schedule that a log has shortened isn't a schedule" {
  schedule = Schedule { steps: List.filled(199, pass("write")) + [fault("write")] }
  logged: LogLine = "{schedule}"
  expect Schedule.parse(logged.unquoted()) is none
}

test "text that's cut anywhere and marked as shortened isn't a schedule" (schedule: Schedule) {
  text = "{schedule}"
  for size in 0..text.size {
    for ellipsis in ["...", " ...", "…", "[...]"] {
      expect Schedule.parse(text[..size] + ellipsis) is none
    }
  }
}
