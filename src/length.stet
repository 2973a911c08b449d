// The length of a run of fixes. Silence is no evidence, so the time from one fix to the next counts
// for at most `seconds` ÷ (`fixes` − 1), which needn't be a whole number of microseconds.
import ./visit { Confirmation }

type Parts = Int where it >= 0

// `parts` is what's left over after the whole microseconds. `fixes` − 1 of them make another.
pub data Length { whole: Duration = 0s, parts: Parts = 0 }

// The length once another fix has come, `step` after the one before.
pub fn Length.plus(self, step: Duration, needed: Confirmation) -> Length {
  // **Unrounded.** The step counts in full, or for exactly its limit.
  claim if step >= 0s and @whole.micros() + step.micros() <= 1 << 60 and @is_reduced(needed) {
    result.in_parts(needed) == @in_parts(needed) + worth(step, needed) and result.is_reduced(needed)
  }

  claim never panics

  steps = needed.fixes - 1
  total = Duration.from_seconds(needed.seconds)
  limit = total / steps
  if step <= limit { return Length { ..self, whole: @whole + step } }

  parts = i128(@parts) + total.micros() % steps
  carry = if parts >= steps { 1us } else { 0s }
  Length { whole: @whole + limit + carry, parts: Int(parts % steps) }
}

// ## Terms for the claims
// These count in parts, so that nothing has to be divided.

pub spec fn Length.in_parts(self, needed: Confirmation) -> Int { parts_of(@whole, needed) + @parts }

pub spec fn Length.is_reduced(self, needed: Confirmation) -> Bool { @parts < needed.fixes - 1 }

pub spec fn parts_of(time: Duration, needed: Confirmation) -> Int {
  time.micros() * (needed.fixes - 1)
}

// What the time from one fix to the next counts for.
pub spec fn worth(step: Duration, needed: Confirmation) -> Int {
  min(parts_of(step, needed), Duration.from_seconds(needed.seconds).micros())
}
