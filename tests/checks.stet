// Checks a rule in a script, or in code that scripts and tests share, where `expect` can't be used.

pub data Broken { rule: Text }

pub Broken is Shown {
  fn text(self) -> Text { "this didn't hold: {@rule}" }
}

pub fn check(holds: Bool, rule: Str) {
  if not holds { fail Broken { rule } }
}
