// Proves that a contestant who asks about tests learns nothing of the hidden ones. Nothing calls
// this code, and main.stet imports it only to have it proved.
import error
import server/http { SignedIn }
import server/private_rows { Private }
import ./access
import ./state { State }
import ./submissions
import ./test_file { TestFile }

type Outcome<T> = replied(T) | refused(error.Error)

fn outcome<T>(reply: fn() -> T fails error.Error) -> Outcome<T> {
  :replied(reply() catch refusal { return :refused(refusal) })
}

// Whether two states differ only in hidden tests, of problems that `member` doesn't work on. This
// doesn't call access.stet, or a mistake there would change the rule along with the code.
pub spec fn differ_in_secret(one: State, other: State, member: Str) -> Bool {
  identical(one.problems, other.problems)
    and identical(one.roles, other.roles)
    and every key: (Text, Text) {
      identical(one.tests.row(key), other.tests.row(key))
        or (one.roles.row((key.0, member)) is none
          and is_hidden_or_absent(one.tests.row(key))
          and is_hidden_or_absent(other.tests.row(key)))
    }
}

spec fn is_hidden_or_absent(row: Private<TestFile>?) -> Bool {
  stored = row else return true
  stored.read(private_rows.read_as(stored.owner))?.is_hidden == true
}

pub fn list_keeps_secret(
  one: State,
  other: State,
  caller: SignedIn<Text>,
  id: Str,
) -> ProofOnly<Bool> fails nothing {
  proved require differ_in_secret(one, other, caller.id)
  claim result

  // Both lists have the same tests, and are in the order of their names.
  if access.find_viewer(one, caller, id) is some(viewer) {
    (here, there) = (viewer.tests(one), viewer.tests(other))
    proof same_members_sorted(here, there, (a, b) => a.0 < b.0)
  }

  first = outcome(() => submissions.list_for(one, caller, id))
  second = outcome(() => submissions.list_for(other, caller, id))
  proof_only(identical(first, second))
}

pub fn test_keeps_secret(
  one: State,
  other: State,
  caller: SignedIn<Text>,
  id: Str,
  name: Str,
) -> ProofOnly<Bool> fails nothing {
  proved require differ_in_secret(one, other, caller.id)
  claim result

  // What a test alone covers depends on the others.
  if access.find_viewer(one, caller, id) is some(viewer) {
    (here, there) = (viewer.tests(one), viewer.tests(other))
    proof same_members_sorted(here, there, (a, b) => a.0 < b.0)
  }

  first = outcome(() => submissions.test_for(one, caller, id, name))
  second = outcome(() => submissions.test_for(other, caller, id, name))
  proof_only(identical(first, second))
}

// A hidden test's download is refused just as a missing one's is. That a sample's download has only
// its own bytes is tested, and not proved.
pub fn download_keeps_secret(
  one: State,
  other: State,
  caller: SignedIn<Text>,
  id: Str,
  name: Str,
) -> ProofOnly<Bool> fails nothing {
  proved require differ_in_secret(one, other, caller.id)
  claim result

  first = outcome(() => { _ = submissions.input_for(one, caller, id, name) })
  second = outcome(() => { _ = submissions.input_for(other, caller, id, name) })
  proof_only(identical(first, second))
}
