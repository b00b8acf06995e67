// Plans what a format says about words. All that it needs of a word is turned into numbers as the
// word is read, so that a long word costs no more to use than a short one.
part of plan

// Whether it's the name of a word, or an element of a list of them.
fn Planner.is_word(self, written: Expression) -> Bool {
  match written.form {
    :name => @words.has(@point_of(Name { offset: written.offset, text: written.text }))
    :element(name, _) => @words.has(@point_of(name))
    else => false
  }
}

fn not_a_number(word: Expression) -> Mistake {
  Mistake { offset: word.offset, message: "expected a number, but {word.text} is a word" }
}

fn Planner.word_source(edit self, written: Expression) -> Source {
  if not @is_word(written) {
    fail Mistake { offset: written.offset, message: "{written.text} isn't one of the file's words" }
  }

  @source_of(written)
}

fn Planner.resolve_length(edit self, written: Expression) -> Resolved {
  word = @word_source(written)
  @value_after(word, end_of_word(word.point))
}

// A number about the whole of a word is ready only where that word ends.
fn Planner.value_after(edit self, word: Source, kept_at: Point) -> Resolved {
  Resolved { ..@value_from(word, kept_at), ready: max(word.ready, end_of_word(word.point)) }
}
