// Shows that a schedule's text splits into one word for each step, that each reads back, and that
// only the whole text has an ending.
part of schedule

proof fn word_reads_back(step: Step) {
  claim reads_as(word_of(step), step) and not word_of(step).has('>')
}

proof fn first_word_reads_back(step: Step) {
  spec word = first_word_of(step)
  claim reads_as(if word == empty_first_word { [] } else { word }, step) and not word.has('>')
  claim word.size > 0 and word[0] > ' '

  word_reads_back(step)
}

proof fn begins_without_a_space(schedule: Schedule) { claim is_visible(schedule.spelling(), 0) }

proof fn splits_after_word(word: [u8], rest: [u8]) {
  require not word.has('>'), rest.is_empty() or rest[0] < 128
  claim (word + separator.bytes + rest).text_parts(separator) == [word] + rest.text_parts(separator)
}

proof fn splits_after_steps(steps: [Step], ending: [u8]) {
  require ending == open_ending or ending == closed_ending
  claim (spelling_of(steps) + ending).text_parts(separator)
    == steps.map(step => word_of(step)) + [ending]

  if steps.size > 0 {
    splits_after_steps(steps[1..], ending)
    splits_after_word(word_of(steps[0]), spelling_of(steps[1..]) + ending)
  }
}

proof fn splits_into_words(schedule: Schedule) {
  spec ending = if schedule.is_open { open_ending.bytes } else { closed_ending.bytes }
  claim schedule.spelling().text_parts(separator) == words_of(schedule.steps) + [ending]
  claim schedule.spelling().last() == ending.last()
  claim every step in schedule.steps { reads_as(word_of(step), step) }
  claim if schedule.steps.size > 0 {
    word = first_word_of(schedule.steps[0])
    reads_as(if word == empty_first_word { [] } else { word }, schedule.steps[0])
  }

  if schedule.steps.size > 0 {
    first_word_reads_back(schedule.steps[0])
    splits_after_steps(schedule.steps[1..], ending)
    splits_after_word(first_word_of(schedule.steps[0]), spelling_of(schedule.steps[1..]) + ending)
  }
}

proof fn word_begins_unlike_an_ending(step: Step) {
  claim not closed_ending.bytes.is_prefix_of(word_of(step))
  claim not open_ending.bytes.is_prefix_of(word_of(step))
}

proof fn cut_steps_have_no_ending(steps: [Step], ending: [u8], text: [u8]) {
  require ending == open_ending or ending == closed_ending
  require text.is_prefix_of(spelling_of(steps) + ending), text != spelling_of(steps) + ending
  claim not has_ending(text)
  decreases steps.size

  if steps.size > 0 {
    word = word_of(steps[0])
    rest = spelling_of(steps[1..]) + ending
    word_reads_back(steps[0])
    prove spelling_of(steps) + ending == word + separator.bytes + rest
    if text.size < word.size + separator.size {
      // What's left of the first word could only be an ending if that word began like one.
      word_begins_unlike_an_ending(steps[0])
    } else {
      tail = text[word.size + separator.size..]
      splits_after_word(word, tail)
      cut_steps_have_no_ending(steps[1..], ending, tail)
    }
  }
}

proof fn cut_text_has_no_ending(schedule: Schedule, text: [u8]) {
  spec ending = if schedule.is_open { open_ending.bytes } else { closed_ending.bytes }
  claim if text.is_prefix_of(schedule.spelling()) and text != schedule.spelling() {
    not has_ending(text)
  }

  if text.is_prefix_of(schedule.spelling()) and text != schedule.spelling() {
    if schedule.steps.size > 0 {
      word = first_word_of(schedule.steps[0])
      rest = spelling_of(schedule.steps[1..]) + ending
      first_word_reads_back(schedule.steps[0])
      prove schedule.spelling() == word + separator.bytes + rest
      if text.size < word.size + separator.size {
        // Nor does the line's first word begin like an ending, with or without its escape.
        word_begins_unlike_an_ending(schedule.steps[0])
      } else {
        tail = text[word.size + separator.size..]
        splits_after_word(word, tail)
        cut_steps_have_no_ending(schedule.steps[1..], ending, tail)
      }
    }
  }
}
