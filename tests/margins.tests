// The characters that are ignored before and after a schedule's line.
import fault_explorer { Schedule, replay }
import ./booking { book }
import ./helpers { fault, pass }
import ./text { Piece, joined }

test "a schedule may be followed by a line ending" {
  expect Schedule.parse("!ticket > end\n") == Schedule { steps: [fault("ticket")] }
}

test "an indent is no part of a schedule" {
  expect Schedule.parse("  end") == Schedule { steps: [] }
  expect Schedule.parse("  !charge > end") == Schedule { steps: [fault("charge")] }
  expect Schedule.parse(each("  charge > !ticket", "  ")) is none
}

test "a schedule that was pasted with its indent replays" {
  schedule = try Schedule.parse(each("  ", "\t", "\n    ") + "charge > !ticket > !refund > end")
  expect replay(schedule, book) == :money_lost
  expect replay(try Schedule.parse("  !charge > end"), book) == :declined
}

test "no-break spaces and byte order marks around a schedule are ignored" {
  (before, after) =
    each(("\u{feff}", ""), ("\u{a0}\u{a0}", ""), ("\u{feff}\u{a0} \t", ""), ("", "\u{a0}\n"))
  expect replay(try Schedule.parse("{before}charge > ticket > end{after}"), book) == :booked
  expect replay(try Schedule.parse("\u{a0}!charge > end"), book) == :declined
  expect Schedule.parse(each("\u{a0}charge > ticket", "\u{a0}")) is none
}

test "they're part of a mark if they're escaped, or inside the line" {
  (blank, escaped) = each(("\u{a0}", "%C2%A0"), ("\u{feff}", "%EF%BB%BF"))
  schedule = Schedule { steps: [pass("{blank}a")] }
  expect "{schedule}" == "{escaped}a > end"
  expect Schedule.parse("{schedule}") == schedule
    and Schedule.parse("{blank}{schedule}") == schedule
  expect Schedule.parse("a > {blank}b > end") == Schedule { steps: [pass("a"), pass("{blank}b")] }
}

test "other invisible characters aren't ignored, and nor is a second copy of the line" {
  blank = each("\u{85}", "\u{ad}", "\u{2003}", "\u{200b}", "\u{202f}", "\u{3000}")
  expect Schedule.parse("{blank}a > end") == Schedule { steps: [pass("{blank}a")] }
  expect Schedule.parse("a > end{blank}") is none
  expect Schedule.parse(each("\u{b}a > end", "a > end\u{b}")) is none
  expect Schedule.parse("a > enda > end") == Schedule { steps: [pass("a"), pass("enda")] }
}

table Ignored     | text: Str {
  space           | " "
  tab             | "\t"
  line_feed       | "\n"
  form_feed       | "\u{c}"
  carriage_return | "\r"
  no_break_space  | "\u{a0}"
  byte_order_mark | "\u{feff}"
}

data Margins { before: List<Ignored>, after: List<Ignored> }

fn Margins.around(self, line: Str) -> Text {
  @before.map(ignored => ignored.text).join("")
    + line
    + @after.map(ignored => ignored.text).join("")
}

// Drawn margins seldom have nothing after the line, so each is also tried as an indent alone.
fn Margins.and_indent_alone(self) -> List<Margins> { [self, Margins { ..self, after: [] }] }

test "a schedule reads back between any ignored characters, unless it's cut" (
  drawn: Margins,
  schedule: Schedule,
) {
  line = "{schedule}"
  for margins in drawn.and_indent_alone() {
    expect Schedule.parse(margins.around(line)) == schedule
    for size in 0..line.size { expect Schedule.parse(margins.around(line[..size])) is none }
  }
}

test "any text means the same between any ignored characters" (
  drawn: Margins,
  typed: Text,
  pieces: List<Piece>,
) {
  text = each(typed, joined(pieces)) + each("end", " > end", " > any", "")
  for margins in drawn.and_indent_alone() {
    expect Schedule.parse(margins.around(text)) == Schedule.parse(text)
  }
}
