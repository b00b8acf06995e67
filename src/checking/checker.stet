// Checks a file against a plan. It reads from start to end and stops at a fault, which is therefore
// the first.
import ./formula { Memory, Trouble }
import ./plan { Loop, Plan, Step }
import ./reader { Fault, Reader }
import ./verdict { Doubt, Rejection, Verdict }

pub fn check_file(format: Plan, file: [u8]) -> Verdict {
  var run = Run {
    input: Reader(file),
    memory: Memory { values: List.filled(format.point_count, 0) },
  }

  run.read_file(format) catch e {
    return match e {
      Fault(fault) => :rejected(locate(fault, file))
      Doubt(doubt) => :undecided(doubt)
    }
  }

  :accepted
}

fn locate(fault: Fault, file: [u8]) -> Rejection {
  position = reader.position_of(file, fault.offset)
  Rejection {
    line: position.line,
    column: position.column,
    fault: fault.kind,
    message: fault.message,
  }
}

fn doubt_about(text: Str, trouble: Trouble) -> Doubt {
  Doubt { message: "{text} can't be worked out for this file: {trouble.description}" }
}

type Run { input: Reader, memory: Memory }

fn Run.read_file(edit self, format: Plan) {
  @read_steps(format.steps)
  @input.end_file()
}

fn Run.read_steps(edit self, steps: [Step]) {
  for step in steps {
    match step {
      :line(items) => {
        @read_steps(items)
        @input.end_line()
      }
      :repeat(repeat, body) => @read_loop(repeat, body)
      :value(field) => @memory.values[field.point] = @input.number(field.name).value
    }
  }
}

fn Run.read_loop(edit self, repeat: Loop, body: [Step]) {
  size = @size_of(repeat)
  for done in 0..size {
    @memory.values[repeat.turn] = done + 1
    @read_steps(body)
  }
}

fn Run.size_of(self, repeat: Loop) -> Int {
  size = repeat.size.evaluate(@memory) catch trouble { fail doubt_about(repeat.size_text, trouble) }
  if size < 0 or size > Int.max_value() {
    message = "{repeat.size_text} is {size}, which can't be a size"
    fail Fault { offset: @input.offset, kind: :impossible_size, message }
  }

  Int(size)
}
