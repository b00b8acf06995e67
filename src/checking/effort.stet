// Bounds the time and memory that one check can take. Effort is counted and not timed, so a file
// gets the same verdict however busy the server is.
import ./formula { Formula }
import ./plan { Action }
import ./shapes { Shape }
import ./vast
import ./verdict { Doubt }

// A unit is a few nanoseconds.
pub const per_file = 2_000_000_000

// The effort that one check has left.
pub data Budget { left: Int }

pub fn Budget.spend(edit self, amount: Int) {
  @left -= amount
  if @left < 0 {
    fail Doubt { message: "this format takes too much work for this file" }
  }
}

// This pays for the memory of a promise's entry, so it stops once the promise is broken. An order
// keeps only its latest value.
pub table of_entry(shape: Shape) -> Int {
  :increasing or :nondecreasing => 0
  _                             => 200
}

// What a limit costs on top of its formulas, each time that it passes 128 bits. Multiplying long
// numbers takes the square of their length.
pub fn of_vast_limit(left: Formula, right: Formula) -> Int { vast.length(left, right).pow(2) }

// What it costs to go once through a word's characters.
pub fn of_measure(word_size: Size) -> Int { word_size / 4 }

// What it costs to go on past a fault, in search of an earlier one. That pays for its message.
pub const per_passed_fault = 10_000

// A further blank line that's wrong needs no message. A check can pass as many as the largest file
// could have, but soon gives up on a repeat of billions that are missing.
pub const per_passed_line = 40

// The effort of arriving once at a point, apart from its actions.
pub const per_arrival = 2

// An action that stores a value is charged for the memory.
pub fn of_action(action: Action) -> Int {
  match action {
    :compare(limit) => 2 + of_formula(limit.left.formula) + of_formula(limit.right.formula)
    // This mustn't change a verdict, and there are at most two for each value that's read.
    :look_for_extreme(_, _) => 0
    :begin_promise(_, _, size) => 50 + of_formula(size)
    :add_entry(_, a, b) => 2 + of_formula(a) + of_formula(b)
    :check_vertex(_, formula) | :add_to_sum(_, formula) => 2 + of_formula(formula)
    :add_to_list(_) => 50
    // Its memory is bounded by the file's size, whatever the format.
    :number_word => 10
    :measure(_, _, _) => 2
    :check_characters(checks) => checks.sum(it => {
      2
        + of_formula(it.first_outside)
        + if it.only_at is some((index, _)) { of_formula(index) } else { 0 }
    })
    :finish_promise(_) | :clear_list(_) | :clear_sum(_) => 1
  }
}

pub fn of_formula(formula: Formula) -> Int {
  match formula {
    :constant(_) | :value(_) | :sum(_) => 1
    :element(_, index) => 2 + of_formula(index)
    :binary(operator, left, right) => {
      own = if operator is :power { 50 } else { 5 }
      own + of_formula(left) + of_formula(right)
    }
  }
}
