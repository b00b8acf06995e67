// The actions of a plan that a check still has to run. Those that serve only subtasks which the
// file has missed are left out, so that they cost neither effort nor time.
import ./effort
import ./layout { Point }
import ./plan { Action, Aid, Plan }

pub type Agenda { missed: Set<Text> = Set(), stops: List<Stop> }

// What's left to do at one point. For each position in its actions, `next` has the first from there
// on that's still needed. It ends at the last of those.
data Stop { effort: Int, next: List<Size> }

pub fn Agenda.new(format: Plan) -> Agenda { Agenda { stops: stops_of(format, Set()) } }

pub fn Agenda.drop_subtask(edit self, format: Plan, name: Str) {
  if @missed.add(name) { @stops = stops_of(format, @missed) }
}

pub fn Agenda.effort_at(self, point: Point) -> Int { @stops[point].effort }

pub fn Agenda.next_action(self, point: Point, from: Size) -> Size? { @stops[point].next.get(from) }

fn stops_of(format: Plan, missed: Set<Text>) -> List<Stop> {
  List.filled_by(format.actions.size, point => {
    var stop = Stop { effort: effort.per_arrival, next: [] }
    for at, action in format.actions[point] {
      if serves(format, point, action, user => not (user is some(name) and missed.has(name))) {
        stop.effort += effort.of_action(action)
        stop.next.grow_to(at + 1, at)
      }
    }

    stop
  })
}

// Whether the action is for any subtask that `is_open`, which is given none for the main format.
fn serves(format: Plan, point: Point, action: Action, is_open: fn(Text?) -> Bool) -> Bool {
  aid: Aid = match action {
    :clear_list(list) | :add_to_list(list) => :list(list)
    :clear_sum(sum) | :add_to_sum(sum, _) => :sum(sum)
    :number_word => :value(point)
    :measure(kept_at, _, _) => :value(kept_at)
    :check_characters(checks) =>
      return checks.any(it => is_open(format.conditions[it.condition].subtask))
    :compare(plan.Limit { condition, .. })
      | :look_for_extreme(condition, _)
      | :begin_promise(condition, _, _)
      | :check_vertex(condition, _)
      | :add_entry(condition, _, _)
      | :finish_promise(condition) => return is_open(format.conditions[condition].subtask)
  }

  users = format.users.get(aid) else panic("an aid is planned only for a user")
  users.any(user => is_open(user))
}
