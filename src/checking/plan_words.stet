// Plans what a format says about words. All that it needs of a word is turned into numbers as the
// word is read, so that a long word costs no more to use than a short one.
part of plan

// Whether it's the name of a word, or an element of a list of them.
fn Planner.is_word(self, written: Expression) -> Bool {
  match written.form {
    :name => @layout.is_word(@layout.point_of(Name { offset: written.offset, text: written.text }))
    :element(name, _) => @layout.is_word(@layout.point_of(name))
    else => false
  }
}

fn not_a_number(word: Expression) -> Mistake {
  Mistake { offset: word.offset, message: "expected a number, but {word.text} is a word" }
}

fn Planner.word_source(edit self, written: Expression) -> Source {
  if not @is_word(written) {
    fail Mistake { offset: written.offset, message: "{written.text} isn't one of the file's words" }
  }

  @source_of(written)
}

// Two words get the same number just when they're spelled alike.
fn Planner.resolve_word(edit self, written: Expression) -> Resolved {
  if written.form is :quoted(text) {
    next = @aids.quotations.size
    return constant(@aids.quotations.get_or_insert(text, next))
  }

  word = @word_source(written)
  if @need(:value(word.point)) { @actions_at(word.point).push(:number_word) }
  @value_from(word, word.point)
}

fn Planner.resolve_length(edit self, written: Expression) -> Resolved {
  word = @word_source(written)
  @value_after(word, layout.end_of_word(word.point))
}

fn Planner.resolve_count(edit self, written: Expression, set: Expression) -> Resolved {
  word = @word_source(written)
  @value_after(word, @add_measure(word.point, :count, set))
}

// A number about the whole of a word is ready only where that word ends.
fn Planner.value_after(edit self, word: Source, kept_at: Slot) -> Resolved {
  Resolved { ..@value_from(word, kept_at), ready: max(word.ready, layout.end_of_word(word.point)) }
}

// Returns the slot that holds the answer.
fn Planner.add_measure(edit self, word: Point, measure: Measure, set: Expression) -> Slot {
  key = (word, measure, copy set.text)
  kept_at = @aids.measures.get(key) else @layout.add_storage()
  if @need(:value(kept_at)) {
    @aids.measures[key] = kept_at
    @actions_at(word).push(:measure(kept_at, measure, words.set_of(set)))
  }

  kept_at
}

fn Planner.add_chars(edit self, written: syntax.Call) {
  offset = written.name.offset
  [subject, set] = written.arguments
    else fail Mistake { offset, message: `expected chars(S, "a-z")` }
  word = @word_source(subject)
  kept_at = @add_measure(word.point, :first_outside, set)
  condition = @conditions.add(written.text, offset)
  latest = CharacterCheck { condition, first_outside: :value(kept_at) }
  index = word.index else return @check_as_read(word.point, latest)

  // If the index is known in time, the word is checked before the rest of its list can be at fault.
  if @layout.loop_around(word.point) is some(around) and index.ready < around.start {
    @check_as_read(word.point, CharacterCheck { ..latest, only_at: (index.formula, around.turn) })
  }

  element = @value_from(word, kept_at)
  @check_first(element.ready, CharacterCheck { condition, first_outside: element.formula })
}

// A bad first character takes its turn among the word's other conditions. One that's further on
// comes after all of those.
fn Planner.check_as_read(edit self, word: Point, wanted: CharacterCheck) {
  @actions_at(word).push(:check_characters([wanted]))
  @check_first(layout.end_of_word(word), wanted)
}

// A character that's before `point` is at fault before anything that's at it. One action has all
// such checks, so that it can report the earliest. A subtask's is no fault, and is kept apart so
// that it can be dropped.
fn Planner.check_first(edit self, point: Point, take wanted: CharacterCheck) {
  if @conditions.open_subtask is not none {
    @actions_at(point).push(:check_characters([wanted]))
  } else if edit @actions_at(point).first() is some(:check_characters(checks)) {
    checks.push(wanted)
  } else {
    @actions_at(point).insert(0, :check_characters([wanted]))
  }
}
