// Turns a word into the numbers that conditions are judged on.
import ./syntax { Expression, Mistake }

// Reads a set of characters, such as "a-z.#".
pub fn set_of(written: Expression) -> AsciiSet {
  offset = written.offset
  :quoted(text) = written.form else fail Mistake { offset, message: `expected a set, like "a-z"` }
  var ranges = List<(u8, u8)>(), at = 0
  while at < text.size {
    if text[at] == '-' and 0 < at < text.size - 1 {
      fail Mistake { offset, message: "a dash that isn't in a range has to be first or last" }
    }

    last = if text.bytes[at..] is [_, '-', _, ..] { at + 2 } else { at }
    if text[at] > text[last] {
      fail Mistake { offset, message: "the range {text[at..last + 1]} goes backward" }
    }

    ranges.push((text[at], text[last]))
    at = last + 1
  }

  ascii_set_where(c => ranges.any(((low, high)) => low <= c <= high))
}

// How many of a word's characters are in a set, or where in the file its first other one is.
pub type Measure = count | first_outside

// This is past the end of any file.
pub const nowhere = Int.max_value()

// The word is at `start` in its file.
pub fn Measure.of(self, word: [u8], start: Size, set: AsciiSet) -> Int {
  claim if self is :count { result == word.count(c => set.has(c)) }
  claim if self is :first_outside {
    if word.all(c => set.has(c)) {
      result == nowhere
    } else {
      start <= result < start + word.size
        and not set.has(word[result - start])
        and every at in 0..result - start { set.has(word[at]) }
    }
  }

  match self {
    :count => word.count(c => set.has(c))
    :first_outside => {
      inside = word.skip(0, set)
      if inside == word.size { nowhere } else { start + inside }
    }
  }
}

// Gives each different word a number, so that words are compared just as numbers are.
pub type Spellings { known: Map<[u8], ()> }

// Each of the first words, which all differ, gets its position.
pub fn Spellings.new(first: [Text]) -> Spellings {
  Spellings { known: Map.of(first, word => (word.bytes, ())) }
}

pub fn Spellings.number_of(edit self, take word: [u8]) -> Size {
  // A word gets an earlier one's number just when they're spelled alike, and no number changes.
  claim result < @known.size and @word_of(result) == old word
  claim @known.size >= (old @known).size and every earlier in 0..(old @known).size {
    @word_of(earlier) == (old self).word_of(earlier)
      and (result == earlier) == (@word_of(earlier) == old word)
  }

  @known.position_or_insert(word, ())
}

pub fn Spellings.word_of(self, number: Size) -> [u8] { @known.key_at(number) }
