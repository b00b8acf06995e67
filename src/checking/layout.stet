// Numbers the places in a format's layout, and says which loop and option each one is in. That
// decides which values can be used together.
import ./syntax { Mistake, Name }

// Where a check keeps a number. It's a position in `Memory.values`, and in `Memory.lists` too if a
// formula indexes that number.
pub type Slot = Size

// A slot that's also a place in the layout: the start of the file, a value, a tag, the end of a
// word, or the start, a turn or the end of a loop. Points are numbered in the order that they're
// written.
pub type Point = Slot

pub const start_of_file: Point = 0

// The value there is the word's length.
pub fn end_of_word(word: Point) -> Point { word + 1 }

// `places` has an item for each slot, which is none unless it's a point.
pub type Layout {
  places: List<Place?> = [Place { scope: Scope {} }],
  names: Map<Text, Point> = Map(),
  loops: List<LoopPoints> = [],
  open: Scope = Scope {},  // where the next point goes
}

data Place { scope: Scope, role: Role = :plain }

// An option's `as` name is a flag, which is read at its block's tag.
type Role = plain | word | flag(tag: Point)

// The innermost loop, by its position in `Layout.loops`, and the option, by its position in
// `Plan.options`.
data Scope { in_loop: Size? = none, in_option: Size? = none }

// The value at `turn` is the loop's counter. It has no `end` while its body is being planned.
pub data LoopPoints { start: Point, turn: Point, end: Point? = none }

pub fn Layout.new() -> Layout { Layout {} }

pub fn Layout.slot_count(self) -> Size { @places.size }

// Adds a slot that's only storage. The file is never read up to there.
pub fn Layout.add_storage(edit self) -> Slot {
  @places.push(none)
  @places.size - 1
}

pub fn Layout.add_point(edit self) -> Point {
  @places.push(Place { scope: @open })
  @places.size - 1
}

pub fn Layout.declare(edit self, name: Name) -> Point {
  if @names.has(name.text) {
    fail Mistake { offset: name.offset, message: "the name {name.text} is already in use" }
  }

  point = @add_point()
  @names[name.text] = point
  point
}

pub fn Layout.declare_word(edit self, name: Name) -> Point {
  word = @declare(name)
  @places[word] = Place { scope: @open, role: :word }
  _ = @add_point()  // the word's end
  word
}

// Adds a block's tag, after the flags that have been declared for its options.
pub fn Layout.add_tag(edit self, flags: [Point]) -> Point {
  tag = @add_point()
  for flag in flags { @places[flag] = Place { scope: @open, role: :flag(tag) } }
  tag
}

pub fn Layout.begin_option(edit self, option: Size) { @open.in_option = option }

pub fn Layout.end_option(edit self) { @open.in_option = none }

// Adds the turn of the loop that begins at `start`. That and the later points are inside the loop.
pub fn Layout.begin_loop(edit self, start: Point, counter: Name?) -> Point {
  @open.in_loop = @loops.size
  turn = if counter is some(name) { @declare(name) } else { @add_point() }
  @loops.push(LoopPoints { start, turn })
  turn
}

// Adds the end of the innermost loop that's open.
pub fn Layout.end_loop(edit self) -> Point {
  ended = @open.in_loop else panic("a loop is ended only once it has begun")
  @open = @place(@loops[ended].start).scope
  end = @add_point()
  @loops[ended].end = end
  end
}

fn Layout.place(self, point: Point) -> Place {
  @places[point] else panic("a slot that's only storage isn't used as a point")
}

pub fn Layout.point_of(self, name: Name) -> Point {
  @names.get(name.text)
    else fail Mistake { offset: name.offset, message: "nothing called {name.text} has been read" }
}

pub fn Layout.is_word(self, point: Point) -> Bool { @place(point).role is :word }

pub fn Layout.is_counter(self, point: Point) -> Bool { @loop_around(point)?.turn == point }

// Where the value that's kept at `point` becomes known.
pub fn Layout.ready_at(self, point: Point) -> Point {
  if @place(point).role is :flag(tag) { tag } else { point }
}

pub fn Layout.option_around(self, point: Point) -> Size? { @place(point).scope.in_option }

// The innermost one.
pub fn Layout.loop_around(self, point: Point) -> LoopPoints? {
  @loops[try @place(point).scope.in_loop]
}

// Returns the start and the end of the innermost loop around `point`, where `subject` is read.
pub fn Layout.whole_loop_around(self, point: Point, subject: Str, offset: Size) -> (Point, Point) {
  around = @loop_around(point)
    else fail Mistake { offset, message: "{subject} isn't in a list or a repeat" }

  end = around.end else fail Mistake { offset, message: "not every {subject} has been read yet" }
  (around.start, end)
}

// Whether the value at `earlier` is still one value at `later`. It isn't once its loop or its
// option has ended.
pub fn Layout.is_current(self, earlier: Point, later: Point) -> Bool {
  if @leaves_option(earlier, later) { return false }
  end = @loop_around(earlier)?.end else return true
  later < end
}

pub fn Layout.leaves_option(self, earlier: Point, later: Point) -> Bool {
  @option_around(earlier) is some(option) and @option_around(later) != option
}

// Returns the point at which the values at both `a` and `b` are known.
pub fn Layout.meeting_point(self, a: Point, b: Point, offset: Size) -> Point {
  // Whatever uses an option's value is worked out inside that option.
  claim if succeeds {
    every used in [a, b] {
      if @places.get(used) is some(some(place)) and place.scope.in_option is some(option) {
        @places.get(result) is some(some(met)) and met.scope.in_option == option
      }
    }
  }

  if @leaves_option(min(a, b), max(a, b)) {
    message = "this mixes an option's value with another's, or with something that's read after it"
    fail Mistake { offset, message }
  }

  if not @is_current(min(a, b), max(a, b)) {
    fail Mistake {
      offset,
      message: "this mixes a list's values with something that's read after it",
    }
  }

  max(a, b)
}
