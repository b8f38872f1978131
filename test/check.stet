// Lets a script fail with the name of the rule that's broken, since only a test can use `expect`.

pub fn check(holds: Bool, rule: Str) {
  if not holds { panic("broken: {rule}") }
}
