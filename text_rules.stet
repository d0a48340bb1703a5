// What a schedule's text is. These definitions are only for claims, and must never call the code in
// schedule_text.stet that they judge.
part of schedule

// The bytes of the schedule's line.
pub spec fn Schedule.spelling(self) -> [u8] {
  line_of(@steps) + if @is_open { open_ending.bytes } else { closed_ending.bytes }
}

spec fn line_of(steps: [Step]) -> [u8] {
  first = steps.first() else return []
  first_word_of(first) + separator.bytes + spelling_of(steps[1..])
}

spec fn spelling_of(steps: [Step]) -> [u8] {
  steps.flat_map(step => word_of(step) + separator.bytes)
}

spec fn word_of(step: Step) -> [u8] {
  mark = step.mark.bytes.percent_encoded(unescaped, false)
  if step.is_fault { return "!".bytes + mark }
  if "end".bytes.is_prefix_of(mark) { return "%65".bytes + mark[1..] }
  if "any".bytes.is_prefix_of(mark) { return "%61".bytes + mark[1..] }
  mark
}

spec fn first_word_of(step: Step) -> [u8] {
  word = word_of(step)
  if word.is_empty() { return empty_first_word.bytes }
  if word[0] == ' ' { "%20".bytes + word[1..] } else { word }
}

// The word of each step, as the line has it.
spec fn words_of(steps: [Step]) -> [List<u8>] {
  first = steps.first() else return []
  [first_word_of(first)] + steps[1..].map(step => word_of(step))
}

// Whether the word is a way to write the step, and shows no sign of damage.
spec fn reads_as(word: [u8], step: Step) -> Bool {
  start = if step.is_fault { 1 } else { 0 }
  step.is_fault == (word.get(0) == '!')
    and (every c in word[start..] { not signs_of_damage.has(c) })
    and word[start..].percent_decoded(false) == some(step.mark.bytes)
}

spec fn has_ending(text: [u8]) -> Bool {
  text.text_parts(separator).last() is some(word) and (word == open_ending or word == closed_ending)
}

// Whether the byte belongs to a space, a tab, a line break, a form feed, a no-break space or a byte
// order mark.
spec fn is_ignored(text: [u8], at: Int) -> Bool {
  text.get(at) is some(' ' | '\t' | '\n' | '\r' | 12)
    or has_no_break_space(text, at)
    or has_no_break_space(text, at - 1)
    or has_byte_order_mark(text, at)
    or has_byte_order_mark(text, at - 1)
    or has_byte_order_mark(text, at - 2)
}

spec fn has_no_break_space(text: [u8], at: Int) -> Bool {
  text.get(at) == 0xC2 and text.get(at + 1) == 0xA0
}

spec fn has_byte_order_mark(text: [u8], at: Int) -> Bool {
  text.get(at) == 0xEF and text.get(at + 1) == 0xBB and text.get(at + 2) == 0xBF
}

// Whether the text only has ignored characters before the start, and from the end on.
spec fn has_margins(text: [u8], start: Int, end: Int) -> Bool {
  0 <= start <= end <= text.size
    and (every at in 0..start { is_ignored(text, at) })
    and every at in end..text.size { is_ignored(text, at) }
}

spec fn is_visible(text: [u8], at: Int) -> Bool { text.get(at) is some('!'..='~') }
