test "any show can be named" (name: Text) {
  expect parse(Scope.show(name).label()) == :audience(Audience { scope: :show(name) })
}

expect Scope.show("all").label() == `"all"`
expect Scope.show(`12" Mix`).label() == `"12"" Mix"`
expect Scope.show("late-café").label() == "late-café"

test "a show called during needs no quotes" {
  expect Scope.show("during").label() == "during"
  expect parse("during during 2026-10 or during") == parse(`"during" during 2026-10 or "during"`)
}
