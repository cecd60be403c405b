// A section's budget, and the rule for when it's breached and when it has recovered.

// The difference between any two of these fits in an Int.
pub type ByteCount = Int where it >= 0, "can't be negative"

pub data Limits { budget: ByteCount, margin: ByteCount }
  where margin <= budget, "the margin is larger than the budget, so the section could never recover"

// The size at or below which a section in breach recovers.
pub fn Limits.recovery_size(self) -> ByteCount { @budget - @margin }

// Returns whether a section is in breach once it has this size.
pub fn Limits.is_breached(self, size: ByteCount, was_in_breach: Bool) -> Bool {
  claim if size > @budget { result }
  claim if was_in_breach { result == (size > @budget - @margin) }

  // A section that fits its budget never raises an alarm, and an empty one always recovers.
  claim if size <= @budget and not was_in_breach { not result }
  claim if size == 0 { not result }

  size > if was_in_breach { @recovery_size() } else { @budget }
}
