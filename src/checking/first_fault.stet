// Decides which of a file's faults is reported, by the rule in NOTES.md.
//
// A check finds most faults in the order of their places, so it can stop at the one that it finds
// first. The exception is a fault that's past the last value, as on a blank line. A list that ends
// before the next value, such as an empty one, is at fault just after that last value, which is
// earlier. So such a fault is held, and the check goes on until a value is due.
import ./effort { Budget }
import ./reader { Fault, FaultKind, Reader }

// `passed` counts the faults that the check has gone on from, including the one that's held.
pub type Ranking { held: Held? = none, passed: Int = 0 }

pub fn Ranking.new() -> Ranking { Ranking {} }

// The reader stays at the held fault, and `next_line` follows the blank lines after it.
data Held { kind: FaultKind, message: Text, next_line: Size }

// How far a check had got when a list or a repeat began.
pub type LoopStart { passed: Int }

pub fn Ranking.begin_loop(self) -> LoopStart { LoopStart { passed: @passed } }

// Fails with the fault if the check can stop there, and otherwise passes it. `whole_of` is given
// if it's a condition on the whole of a loop, which any fault inside that loop comes before.
pub fn Ranking.weigh(
  edit self,
  take fault: Fault,
  whole_of: LoopStart?,
  input: Reader,
  edit budget: Budget,
) {
  has_fault_inside = whole_of is some(start) and @passed > start.passed
  if fault.offset <= input.end_of_last_value and not has_fault_inside { fail fault }
  if @held is none {
    @held = Held { kind: fault.kind, message: fault.message, next_line: input.offset }
  }

  @passed += 1
  budget.spend(effort.per_passed_fault)
}

// Reads a line's end. While a fault is held, every line is a blank one, and it only matters whether
// it's wrong too.
pub fn Ranking.end_line(edit self, edit input: Reader, edit budget: Budget) {
  claim input.file == old input.file
  claim every is_numeric: Bool {
    if (old input).is_tidy(is_numeric) {
      input.is_tidy(is_numeric) and if fails Fault(it) { it.offset == input.offset }
    }
  }

  if @held is none {
    input.end_line() catch fault { @weigh(fault, none, input, edit budget) }
  }

  edit held = @held else return
  (line, rest) = input.file[held.next_line..].cut('\n')
  held.next_line = input.file.size - (rest?.size else 0)
  if rest is none or not line.is_empty() {
    @passed += 1
    budget.spend(effort.per_passed_line)
  }
}

// Fails with the fault that's held, if there is one, since no value is read after a fault.
pub fn Ranking.begin_value(self, input: Reader) {
  if @held is some(held) { fail held.fault_at(input) }
}

// The fault to report, however the check ended. `last` is the one that stopped it, if any did.
pub fn Ranking.first(self, take last: Fault?, input: Reader) -> Fault? {
  var first = last
  if @held is some(held) and not (first is some(fault) and fault.offset < input.offset) {
    first = held.fault_at(input)
  }

  // A stray character comes before a condition that's broken in its column, since it may have cut
  // short the value that the condition was judged on.
  if first is some(Fault { kind: :out_of_range | :broken_promise | :bad_character, offset, .. })
      and reader.stray_character_at(input.file, offset) is some(stray) {
    return stray
  }

  first
}

fn Held.fault_at(self, input: Reader) -> Fault {
  Fault { offset: input.offset, kind: @kind, message: @message }
}
