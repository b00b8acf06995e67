fn members_of(text: Str) -> Text {
  set = set_of(Expression { offset: 0, text, form: :quoted(text) })
  List.filled_by(128, code => u8(code)).filter(c => set.has(c)).utf8_lossy()
}

test "a set has characters and ranges, and a dash that's first or last is itself" {
  expect members_of("x-z.#") == "#.xyz"
  expect members_of("a-c0-2-") == "-012abc"
  expect members_of(each("-a", "a-", "-a-", "a-a-")) == "-a"
  expect members_of(each("-", "--", "---")) == "-"
  expect members_of("+--") == "+,-" and members_of("--/") == "-./"
  expect members_of("^a") == "^a"
  expect members_of("!-~").size == 94
}

test "a range goes forward, and doesn't run on into another" {
  expect members_of(each("z-a", "a-Z", "a--", "0-9b-a", "a-c-e")) fails Mistake { .. }
}
