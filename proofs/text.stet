// Shows that a schedule's text splits into one word for each step, and that each reads back.
part of schedule

spec fn reads_as(word: [u8], step: Step) -> Bool {
  step.is_fault == (word.get(0) == '!')
    and word[if step.is_fault { 1 } else { 0 }..].percent_decoded(false) == some(step.mark.bytes)
}

proof fn word_reads_back(step: Step) {
  claim reads_as(word_of(step), step) and not word_of(step).has('>')
}

proof fn splits_after_word(word: [u8], rest: [u8]) {
  require not word.has('>'), rest.is_empty() or rest[0] < 128
  claim (word + separator.bytes + rest).text_parts(separator) == [word] + rest.text_parts(separator)
}

proof fn splits_after_steps(steps: [Step], ending: [u8]) {
  require ending == open_ending or ending == closed_ending
  claim (spelling_of(steps) + ending).text_parts(separator)
    == steps.map(step => word_of(step)) + [ending]

  if steps.size > 0 {
    word_reads_back(steps[0])
    splits_after_steps(steps[1..], ending)
    splits_after_word(word_of(steps[0]), spelling_of(steps[1..]) + ending)
  }
}

proof fn splits_into_words(schedule: Schedule) {
  spec ending = if schedule.is_open { open_ending.bytes } else { closed_ending.bytes }
  claim schedule.spelling().text_parts(separator)
    == schedule.steps.map(step => word_of(step)) + [ending]
  claim schedule.spelling().last() == ending.last()
  claim every step in schedule.steps { reads_as(word_of(step), step) }

  splits_after_steps(schedule.steps, ending)
}
