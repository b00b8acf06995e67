// A slow validator for any format, written from README.md and NOTES.md. It reads the file first,
// and then asks of every condition, at every place, how it fares there. It mustn't call the planner
// or the checker, so comparison.tests is where the two meet.
import ./syntax { Call, Expression, Outline, Relation }
import ./transcript { Cause, Event, Flaw, Mark, Node, Reading, Transcript, Unworkable }

// An extreme is described as in "maximum of N: N <= 5 in small".
pub type Answer =
  | accepted(subtasks: List<Text>, reached: List<Text>, untested: List<Text>)
  | rejected(line: Int, column: Int, cause: Cause)
  | undecided
  | too_long

// `subtask` is empty for a main condition. `mark` is where its last value is read.
data Rule { subtask: Text, mark: Mark, demand: Demand }

type Demand =
  | limit(Expression, Relation, Expression)
  | promise(Call)
  | chars(Expression, Expression)

type Finding = fine | tight | broken(Flaw) | unworkable

// An extreme that the main limits imply. A file reaches it if any `subject` is `number`.
pub data Implied { description: Text, subject: Expression, number: i128 }

pub type Reference {
  pub readonly nodes: List<Node>,
  rules: List<Rule>,
  pub readonly implied: List<Implied>,
  subtasks: List<Text>,
}

pub fn Reference.new(source: Str) -> Reference {
  Outline { layout, conditions, subtasks } = syntax.parse(source)
  nodes = transcript.nodes_of(layout)
  blank = Transcript(nodes)
  rules = rules_of(conditions, "", blank)
    + subtasks.flat_map(it => rules_of(it.conditions, it.name.text, blank))
  implied = implied_by(rules, blank, is_maximum: false) + implied_by(rules, blank, is_maximum: true)
  Reference { nodes, rules, implied, subtasks: subtasks.map(it => it.name.text) }
}

fn rules_of(conditions: [syntax.Condition], subtask: Str, blank: Transcript) -> List<Rule> {
  var rules = List<Rule>()
  for condition in conditions {
    match condition {
      :chars(it) => {
        [word, set] = it.arguments else panic("chars takes a word and a set")
        rules.push(Rule { subtask, mark: blank.last_read([word]), demand: :chars(word, set) })
      }
      :promise(it) => {
        rules.push(Rule { subtask, mark: blank.last_read(it.arguments), demand: :promise(it) })
      }
      :compare(it) => {
        (on_left, on_right) = match it.relation.symbol[0] {
          '<' => ("max", "min")
          '>' => ("min", "max")
          else => ("", "")
        }

        for a in spread(it.left, on_left) {
          for b in spread(it.right, on_right) {
            demand = Demand.limit(a, it.relation, b)
            rules.push(Rule { subtask, mark: blank.last_read([a, b]), demand })
          }
        }
      }
    }
  }

  rules
}

// Puts its arguments in the place of each call of `function`.
fn spread(sides: [Expression], function: Str) -> List<Expression> {
  sides.flat_map(side => match side.form {
    :call(name, arguments) if name.text == function => spread(arguments, function)
    else => [side]
  })
}

// A main inequality, as a step from a value toward its maximum, or else toward its minimum.
data Step { from: Text, subject: Expression, to: Expression, is_strict: Bool }

fn steps_in(rules: [Rule], blank: Transcript, is_maximum: Bool) -> List<Step> {
  rules.filter_map(rule => {
    :limit(a, relation, b) = rule.demand else return none
    if rule.subtask != "" or relation is :equal | :unequal { return none }
    (from, to) = if relation.symbol.starts_with("<") == is_maximum { (a, b) } else { (b, a) }
    bare = if from.form is :call(name, [word]) and name.text == "len" { word } else { from }
    if bare.form is not :name or blank.last_read([bare]) is :turn(_) { return none }
    Step { from: from.text, subject: from, to, is_strict: not relation.symbol.ends_with("=") }
  })
}

// Every way to go on from `name`, without taking a step from any value twice.
fn chains_from(name: Str, steps: [Step]) -> List<List<Step>> {
  others = steps.filter(it => it.from != name)
  var chains = List<List<Step>>()
  for first in steps.filter(it => it.from == name) {
    chains.push([first])
    for rest in chains_from(first.to.text, others) { chains.push([first] + rest) }
  }

  chains
}

fn leads_to(name: Str, goal: Str, steps: [Step]) -> Bool {
  name == goal or chains_from(name, steps).any(chain => chain.last()?.to.text == goal)
}

fn is_in_strict_circle(name: Str, steps: [Step]) -> Bool {
  steps.any(
    it => it.is_strict and leads_to(name, it.from, steps) and leads_to(it.to.text, name, steps)
  )
}

fn implied_by(rules: [Rule], blank: Transcript, is_maximum: Bool) -> List<Implied> {
  (steps, outward) = (steps_in(rules, blank, is_maximum), if is_maximum { 1 } else { -1 })
  Set.of(steps.map(it => it.from)).keys().filter_map(name => {
    var ends = List<(i128, Size)>()
    for chain in chains_from(name, steps) {
      end = chain[chain.size - 1].to
      if blank.last_read([end]) is not :start { continue }
      fixed = blank.work_out(end, []) catch _ { continue }

      // Each time around such a circle is tighter, so there's no tightest.
      if chain.any(it => is_in_strict_circle(it.from, steps)) { return none }
      ends.push((fixed - outward * chain.count(it => it.is_strict), chain.size))
    }

    (number, length) = try ends.min_by(it => (outward * it.0, it.1))
    if length == 1 { return none }
    description = if is_maximum {
      "maximum of {name}: {name} <= {number} in "
    } else {
      "minimum of {name}: {number} <= {name} in "
    }

    Implied { description, subject: (try steps.first_where(it => it.from == name)).subject, number }
  })
}

pub fn Reference.answer(self, file: Str) -> Answer {
  var reading = Reading { file, found: Transcript(@nodes) }, cut_short: Answer? = none
  reading.follow(@nodes, []) catch e {
    cut_short = match e {
      Flaw(flaw) => rejection(file, flaw.offset, flaw.cause)
      Unworkable(_) => :undecided
      transcript.TooLong(_) => return :too_long
    }
  }

  var findings = List.filled(@rules.size, List<Finding>()), seen = List<Sighting>()
  for now, event in reading.found.events {
    if event.mark is :bad_blank {
      seen.push(Sighting {
        flaw: Flaw { offset: event.offset, cause: :spacing },
        event: now,
        rule: none,
      })
    }

    for at, rule in @rules {
      finding = judge(rule, reading.found, event) catch _ { :unworkable }
      if finding is :broken(flaw) and rule.subtask == "" {
        seen.push(Sighting { flaw, event: now, rule: at })
      }

      findings[at].push(finding)
    }
  }

  for it in seen.sorted_by(it => it.flaw.offset) {
    if not seen.any(other => other.event < it.event and @outranks(other, it, reading.found)) {
      return rejection(file, it.flaw.offset, it.flaw.cause)
    }
  }

  if cut_short is some(answer) { return answer }
  if reading.at < file.size { return rejection(file, reading.at, :spacing) }
  @sum_up(findings, reading.found)
}

// A flaw, with the positions of the event that shows it and of the rule that it breaks.
data Sighting { flaw: Flaw, event: Size, rule: Size? }

// Whether a flaw that's seen `earlier` comes first, even if the `later` one has an earlier place.
fn Reference.outranks(self, earlier: Sighting, later: Sighting, found: Transcript) -> Bool {
  // A fault in a list or a repeat comes before a condition on the whole of it.
  event = found.events[later.event]
  if event.mark is :end(list) and found.is_in_run(earlier.event, list, later.event) { return true }

  // The bad character in W[K] gives way to a fault that's found before K, unless that's past the
  // last value.
  if later.flaw.cause is :character {
    return not (event.values_end is some(end) and earlier.flaw.offset > end)
  }

  // A promise is broken only once in each list.
  later.flaw.cause is :promise
    and later.rule is some(at)
    and earlier.rule == at
    and found.loop_around(@rules[at].mark) is some(list)
    and found.is_in_run(earlier.event, list, later.event)
}

fn rejection(file: Str, offset: Size, cause: Cause) -> Answer {
  lines = file[..offset].split('\n').list()
  is_stray = file.get(offset) is some(0..=9 | 11..=31 | 127..=255) and cause is not :size
  :rejected(lines.size, lines[lines.size - 1].size + 1, if is_stray { :stray } else { cause })
}

fn Reference.sum_up(self, findings: [List<Finding>], found: Transcript) -> Answer {
  var missed = List<Text>(), reached = List<Text>(), untested = List<Text>()
  for at, rule in @rules {
    if findings[at].any(it => it is :broken(_)) { missed.push(rule.subtask) }
  }

  for at, rule in @rules {
    counts = not missed.has(rule.subtask)
    if counts and findings[at].has(:unworkable) { return :undecided }
    extreme = extreme_of(rule, found) else continue
    if counts and findings[at].has(:tight) { reached.push(extreme) } else { untested.push(extreme) }
  }

  for Implied { description, subject, number } in @implied {
    mark = found.last_read([subject])
    is_reached =
      found.events.any(it => it.mark == mark and found.work_out(subject, it.turns) == number)
    if is_reached { reached.push(description) } else { untested.push(description) }
  }

  :accepted(@subtasks.filter(name => not missed.has(name)), reached.sorted(), untested.sorted())
}

fn extreme_of(rule: Rule, found: Transcript) -> Text? {
  :limit(a, relation, b) = rule.demand else return none
  if relation is :equal | :unequal { return none }
  is_of_left = found.last_read([a]) == rule.mark
  kind = if is_of_left == relation.symbol.starts_with("<") { "maximum" } else { "minimum" }
  of = if is_of_left { a.text } else { b.text }
  "{kind} of {of}: {a.text} {relation.symbol} {b.text} in {rule.subtask}"
}

fn judge(rule: Rule, found: Transcript, event: Event) -> Finding {
  cause: Cause = if rule.demand is :promise(_) { :promise } else { :limit }
  broken = Finding.broken(Flaw { offset: event.offset, cause })
  match rule.demand {
    :promise(promise) => if is_kept(promise, rule.mark, found, event) { :fine } else { broken }
    :chars(word, _) if event.mark != rule.mark and not is_picked(word, found, event) => :fine
    :chars(word, set) => {
      visit = found.visit(word, event.turns)
      at = visit.word.bytes.find_where(c => not transcript.is_in(c, set)) else return :fine
      :broken(Flaw { offset: visit.offset + at, cause: :character })
    }
    :limit(_, _, _) if event.mark != rule.mark => :fine
    :limit(left, relation, right) if found.is_word(left) => {
      are_alike = found.spell(left, event.turns) == found.spell(right, event.turns)
      if are_alike == (relation is :equal) { :fine } else { broken }
    }
    :limit(left, relation, right) => {
      (a, b) = (found.work_out_side(left, event.turns), found.work_out_side(right, event.turns))
      (is_true, is_tight) = match relation.symbol {
        "<=" => (a.compare(b) <= 0, a == b)
        ">=" => (a.compare(b) >= 0, a == b)
        "<" => (a.compare(b) < 0, a.add_int(1) == b)
        ">" => (a.compare(b) > 0, b.add_int(1) == a)
        "==" => (a == b, false)
        else => (a != b, false)
      }

      if not is_true { broken } else if is_tight { :tight } else { :fine }
    }
  }
}

// Whether `event` reads this element, by an index that's already known.
fn is_picked(element: Expression, found: Transcript, event: Event) -> Bool {
  :element(name, index) = element.form else return false
  event.mark == :value(name.text)
    and found.latest([event.mark, found.last_read([index])]) == event.mark
    and found.work_out(index, event.turns) == event.turns[event.turns.size - 1]
}

// A word stands for the first place where the file has it.
fn entry_value(term: Expression, found: Transcript, turns: [Int]) -> i128 {
  if not found.is_word(term) { return found.work_out(term, turns) }
  word = found.spell(term, turns)
  found.events.find_where(it => it.word == word) else panic("it was read")
}

// Whether nothing up to `event` rules out the promise, whose entries are complete at `mark`.
fn is_kept(promise: Call, mark: Mark, found: Transcript, event: Event) -> Bool {
  list = found.loop_around(mark) else panic("a promise is about a list")
  is_over = event.mark == :end(list)
  if not is_over and found.loop_around(event.mark) != list { return true }

  run = found.run_of(mark, event.turns)
  is_graph = promise.arguments.size == 3
  length = if is_over {
    run.size
  } else {
    found.run_of(:turn(list), event.turns).first()?.size else 0
  }

  size = if is_graph { found.work_out(promise.arguments[0], event.turns) } else { length }
  terms = promise.arguments.last_items(2)
  turn = event.turns.last() else 0
  so_far = run.filter(it => is_over or it == event or it.turns[it.turns.size - 1] < turn)
  entries = so_far.map(it => terms.map(term => entry_value(term, found, it.turns)))

  // A vertex is at fault as soon as it's read, even if its edge isn't complete, if there's sure to
  // be an edge.
  is_edge = is_graph and found.option_around(event.mark) == found.option_around(mark)
  just_read = terms.filter(term => is_edge and found.last_read([term]) == event.mark)
  values = entries.flat_map(it => it) + just_read.map(term => found.work_out(term, event.turns))
  is_numbered = is_graph or promise.name.text == "permutation"
  if is_numbered and not values.all(value => 1 <= value <= size) { return false }
  fits(promise.name.text, size, entries, is_over)
}

fn fits(shape: Str, size: i128, entries: [List<i128>], is_over: Bool) -> Bool {
  match shape {
    "distinct" | "permutation" => is_distinct(entries)
    "increasing" => entries.is_sorted() and is_distinct(entries)
    "nondecreasing" => entries.is_sorted()
    "simple" => is_distinct(entries + entries.map(edge => edge.reversed()))
    else => {
      has_cycle = any at in 0..entries.size {
        reachable(entries[at][0], entries[..at]).has(entries[at][1])
      }

      not (shape == "tree" and has_cycle) and (not is_over or reachable(1, entries).size == size)
    }
  }
}

fn is_distinct(entries: [List<i128>]) -> Bool {
  entries.all(entry => entries.count(it => it == entry) == 1)
}

fn reachable(from: i128, edges: [List<i128>]) -> Set<i128> {
  var vertices = Set.of([from])
  for _ in edges {
    for edge in edges {
      if edge.any(it => vertices.has(it)) { vertices.extend(edge) }
    }
  }

  vertices
}
