// The stored data, and the rules that every change to it follows.
import server/private_rows { Private }
import server/saved_state { Tx }
import server/store

pub type Title = Text where 1 <= it.char_count() <= 200

pub data Problem { title: Title, creator: Text }

// The owner of each `Private` row is its problem's id. Only access.stet looks inside one.
pub type State { pub problems: store.Table<Text, Private<Problem>> = store.Table() }
pub State is store.Tables

pub const database = saved_state.Database<State>.new()

pub State is saved_state.Stored {
  keeps_members = true

  fn rules(before: State, after: State, edit tx: Tx) {
    State { problems } = after

    is_filed_right =
      problems.all_changes(before.problems, (id, _, row) => row is none or row?.owner == id)
    tx.guard_rule("a row belongs to the problem that it's filed under", is_filed_right)
  }
}
