// How the programs that the scripts build report a wrong answer.

pub type Mismatch { what: Text }

Mismatch is Shown {
  fn text(self) -> Text { "wrong: {@what}" }
}

pub fn check(is_right: Bool, what: Str) {
  if not is_right { fail Mismatch { what } }
}
