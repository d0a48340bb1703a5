import fault_explorer { Faults, Nondeterminism, Schedule, replay }
import ./helpers { fault, pass }

test "a schedule prints as one line" {
  schedule = Schedule { steps: [pass("charge card"), fault("ticket"), pass("refund")] }
  expect "{schedule}" == "charge card > !ticket > refund > end"
  expect "{Schedule { steps: [fault("a > b!\n")], is_open: true }}" == "!a %3E b%21%0A > any"
  expect "{Schedule { steps: [] }}" == "end"
}

test "any schedule reads back from its text" (schedule: Schedule) {
  expect Schedule.parse("{schedule}") == schedule
}

test "a schedule can be read wherever any FromText can" (schedule: Schedule) {
  expect Schedule.read("{schedule}") == schedule
}

test "marks that look like the format read back too" {
  marks = ["", " ", "!", " > ", ">", "end", "any", "...", "%41", "+", "支払い\r\n"]
  for first in marks {
    for second in marks {
      schedule = Schedule { steps: [pass(first), fault(second), pass(second)] }
      expect Schedule.parse("{schedule}") == schedule
    }
  }
}

test "a mark that begins like an ending is escaped, but is read either way" {
  schedule = Schedule { steps: [pass("end turn"), pass("any"), fault("end turn"), pass("send")] }
  expect "{schedule}" == "%65nd turn > %61ny > !end turn > send > end"
  expect Schedule.parse("end turn > any > !end turn > send > end") == schedule
}

test "a mark that's typed by hand needn't escape what has only one meaning" {
  expect Schedule.parse("!user's 支払い > end") == Schedule { steps: [fault("user's 支払い")] }
}

test "an escape is read in either case and written in capitals, and a plus is itself" {
  schedule = try Schedule.parse("caf%c3%a9 > !a+b > end")
  expect schedule == Schedule { steps: [pass("café"), fault("a+b")] }
  expect "{schedule}" == "caf%C3%A9 > !a+b > end"
}

test "what would break a string literal is escaped" {
  expect "{Schedule { steps: [pass("a\"'`\\\{}")] }}" == "a%22%27%60%5C%7B%7D > end"
}

test "a schedule may be followed by a line ending" {
  expect Schedule.parse("!ticket > end\n") == Schedule { steps: [fault("ticket")] }
}

test "text that's cut short or badly escaped isn't a schedule" {
  expect Schedule.parse(each("", "charge > !ticket", "charge > ", "%f > end", "%ff > end")) is none
}

test "an indent is no part of a schedule" {
  expect Schedule.parse("  end") == Schedule { steps: [] }
  expect Schedule.parse("  !charge > end") == Schedule { steps: [fault("charge")] }
  expect Schedule.parse(each("  charge > !ticket", "  ")) is none
}

fn book(edit faults: Faults) -> Text {
  if faults.should_fail("charge") { return "declined" }
  if not faults.should_fail("ticket") { return "booked" }
  if faults.should_fail("refund") { "money_lost" } else { "refunded" }
}

test "no-break spaces and byte order marks around a schedule are ignored" {
  (before, after) =
    each(("\u{feff}", ""), ("\u{a0}\u{a0}", ""), ("\u{feff}\u{a0} \t", ""), ("", "\u{a0}\n"))
  expect replay(try Schedule.parse("{before}charge > ticket > end{after}"), book) == "booked"
  expect replay(try Schedule.parse("\u{a0}!charge > end"), book) == "declined"
  expect Schedule.parse(each("\u{a0}charge > ticket", "\u{a0}")) is none
}

test "they're part of a mark if they're escaped, or inside the line" {
  (blank, escaped) = each(("\u{a0}", "%C2%A0"), ("\u{feff}", "%EF%BB%BF"))
  schedule = Schedule { steps: [pass("{blank}a")] }
  expect "{schedule}" == "{escaped}a > end"
  expect Schedule.parse("{schedule}") == schedule
    and Schedule.parse("{blank}{schedule}") == schedule
  expect Schedule.parse("a > {blank}b > end") == Schedule { steps: [pass("a"), pass("{blank}b")] }
}

test "other invisible characters aren't ignored, and nor is a second copy of the line" {
  blank = each("\u{85}", "\u{ad}", "\u{2003}", "\u{200b}", "\u{202f}", "\u{3000}")
  expect Schedule.parse("{blank}a > end") == Schedule { steps: [pass("{blank}a")] }
  expect Schedule.parse("a > end{blank}") is none
  expect Schedule.parse(each("\u{b}a > end", "a > end\u{b}")) is none
  expect Schedule.parse("a > enda > end") == Schedule { steps: [pass("a"), pass("enda")] }
}

test "a first mark that's empty or begins with a space is written so that an indent can't hide it" {
  (mark, word) = each(("", "%empty"), (" ", "%20"), (" a", "%20a"), (" end", "%20end"))
  schedule = Schedule { steps: [pass(mark), fault("b")] }
  expect "{schedule}" == "{word} > !b > end"

  text = "{each("", "  ")}{schedule}"
  expect Schedule.parse(text) == schedule
  for size in 0..text.size { expect Schedule.parse(text[..size]) is none }
}

test "such a mark is written as it is if it's a fault or a later step" {
  expect "{Schedule { steps: [fault(" a"), pass(""), pass(" a")] }}" == "! a >  >  a > end"
  expect "{Schedule { steps: [fault("")] }}" == "! > end"
  expect Schedule.parse(each("a > %empty > end", "!%empty > end")) is none
  expect Schedule.parse("%25empty > end") == Schedule { steps: [pass("%empty")] }
}

test "a verdict that's copied in front of a schedule joins its first mark, unless that's a fault" {
  expect Schedule.parse("  money_lost: charge > end")
    == Schedule { steps: [pass("money_lost: charge")] }
  expect Schedule.parse("  money_lost: !charge > end") is none
}

test "text that was quoted, wrapped or run together in being copied isn't a schedule" {
  expect Schedule.parse(each("> charge > end", "  > charge > end")) is none
  expect Schedule.parse("charge > !ticket >\n  !refund > end") is none
  expect Schedule.parse("charge >\n!ticket > end") is none
  expect Schedule.parse("hold\nseat > end") is none
  expect Schedule.parse("!charge > end\ncharge > !ticket > end") is none
}

table Piece | text: Str {
  name      | "write"
  separator | " > "
  fault     | "!"
  arrow     | ">"
  space     | " "
  tab       | "\t"
  feed      | "\n"
  carriage  | "\r"
}

test "text is only read as a schedule that has all of its steps and faults" (pieces: List<Piece>) {
  text = pieces.map(piece => piece.text).join("") + " > end"
  if Schedule.parse(text) is some(schedule) {
    expect schedule.steps.size == text.count(">")
    expect schedule.fault_count() == text.count("!")
    line = text.trim_start()
    expect not line.has('\n') and not line.has('\r') and not line.has('\t')
  }
}

fn indent_of(pieces: [Piece]) -> Text {
  pieces.map(piece => piece.text).filter(text => text.is_blank()).join("")
}

test "any text means the same however it's indented" (indent: List<Piece>, pieces: List<Piece>) {
  text = pieces.map(piece => piece.text).join("") + each("end", " > end", " > any", "")
  expect Schedule.parse(indent_of(indent) + text) == Schedule.parse(text)
}

test "an indented schedule reads back, unless it's cut" (indent: List<Piece>, schedule: Schedule) {
  text = "{indent_of(indent)}{schedule}"
  expect Schedule.parse(text) == schedule
  for size in 0..text.size { expect Schedule.parse(text[..size]) is none }
}

table Ignored     | text: Str {
  space           | " "
  tab             | "\t"
  line_feed       | "\n"
  form_feed       | "\u{c}"
  carriage_return | "\r"
  no_break_space  | "\u{a0}"
  byte_order_mark | "\u{feff}"
}

data Margins { before: List<Ignored>, after: List<Ignored> }

fn Margins.around(self, line: Str) -> Text {
  @before.map(ignored => ignored.text).join("")
    + line
    + @after.map(ignored => ignored.text).join("")
}

test "a schedule reads back between any ignored characters, unless it's cut" (
  margins: Margins,
  schedule: Schedule,
) {
  line = "{schedule}"
  expect Schedule.parse(margins.around(line)) == schedule
  for size in 0..line.size { expect Schedule.parse(margins.around(line[..size])) is none }
}

test "any text means the same between any ignored characters" (margins: Margins, typed: Text) {
  text = typed + each(" > end", " > any", "")
  expect Schedule.parse(margins.around(text)) == Schedule.parse(text)
}

test "text that's cut inside a mark that begins like an ending isn't a schedule" {
  mark = each("end transaction", "any replica")
  text = "{Schedule { steps: [pass("begin"), pass(mark), fault("sync")] }}"
  expect Schedule.parse(text[.."begin > end".size]) is none
}

test "a schedule that a log has shortened isn't a schedule" {
  schedule = Schedule { steps: List.filled(199, pass("write")) + [fault("write")] }
  logged: LogLine = "{schedule}"
  expect Schedule.parse(logged.unquoted()) is none
}

test "text that's cut anywhere and marked as shortened isn't a schedule" (schedule: Schedule) {
  text = "{schedule}"
  for size in 0..text.size {
    for ellipsis in ["...", " ...", "…", "[...]"] {
      expect Schedule.parse(text[..size] + ellipsis) is none
    }
  }
}

test "nondeterminism says where the run strayed" {
  schedule = Schedule { steps: [pass("open"), fault("read")], is_open: true }
  problem = Nondeterminism { schedule, position: 1, expected: "read", found: none }
  expect "{problem}"
    == "nondeterminism at step 2: expected the mark 'read', "
      + "but found the end of the run, while following open > !read > any"
}
