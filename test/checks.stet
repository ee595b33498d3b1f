// What the scripts use in place of `expect`, which only a test has. With no main, this isn't one.

pub data Wrong { what: Text }

pub fn check(holds: Bool, what: Str) {
  if not holds { fail Wrong { what } }
}
