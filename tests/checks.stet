// How the programs that the scripts build report a wrong answer, and measure a call.

import unix { Process }

pub type Mismatch { what: Text }

Mismatch is Shown {
  fn text(self) -> Text { "wrong: {@what}" }
}

pub fn check(is_right: Bool, what: Str) {
  if not is_right { fail Mismatch { what } }
}

pub fn micros_used() -> Int {
  :ok(user, system, _) = Process.resource_usage() else panic("the time used can't be read")
  user + system
}

pub fn peak_bytes() -> Int {
  :ok(_, _, peak) = Process.resource_usage() else panic("the peak memory can't be read")
  peak
}

// Checks that one call takes at most four times the processor time of another. A busy machine can
// hold up either, so a near miss is tried again.
pub fn check_as_fast<E>(what: Str, call: fn() fails E, model: fn() fails E) {
  var percent = 0
  for _ in 0..3 {
    percent = 100 * micros_for(call) / micros_for(model)
    if percent <= 400 or percent > 2000 { break }
  }

  check(percent <= 400, "{what} takes {percent}% of the usual time")
}

fn micros_for<E>(call: fn() fails E) -> Int {
  before = micros_used()
  call()
  micros_used() - before
}
