// How the programs that the scripts build report a wrong answer, and measure their memory.

import unix { Process }

pub type Mismatch { what: Text }

Mismatch is Shown {
  fn text(self) -> Text { "wrong: {@what}" }
}

pub fn check(is_right: Bool, what: Str) {
  if not is_right { fail Mismatch { what } }
}

pub fn peak_bytes() -> Int {
  :ok(_, _, peak) = Process.resource_usage() else panic("the peak memory can't be read")
  peak
}
