// How the programs that the scripts build time a call. Times are the processor's, and each is held
// against another call's, so the machine's speed and load hardly matter.

import unix { Process }
import ./checks { check }

pub fn micros_used() -> Int {
  :ok(user, system, _) = Process.resource_usage() else panic("the time used can't be read")
  user + system
}

fn micros_for<E>(call: fn() fails E) -> Int {
  before = micros_used()
  call()
  micros_used() - before
}

// Returns one call's best time as a percentage of another's. They take turns, so that a busy spell
// falls on both.
pub fn best_percent<E>(tries: Size, call: fn() fails E, model: fn() fails E) -> Int {
  var call_micros = Int.max_value(), model_micros = Int.max_value()
  for _ in 0..tries {
    model_micros = min(model_micros, micros_for(model))
    call_micros = min(call_micros, micros_for(call))
  }

  100 * call_micros / model_micros
}

// Checks that one call takes at most four times the processor time of another. A busy machine can
// hold up either, so a near miss is tried again.
pub fn check_as_fast<E>(what: Str, call: fn() fails E, model: fn() fails E) {
  var percent = 0
  for _ in 0..3 {
    percent = best_percent(1, call, model)
    if percent <= 400 or percent > 2000 { break }
  }

  check(percent <= 400, "{what} takes {percent}% of the usual time")
}
