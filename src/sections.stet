// What's remembered about one section on one branch: whether it's in breach, and the mails that its
// owners are still owed.
import ./budgets { ByteCount, Limits }
import ./growth { Growth }
import ./sizes { Measurement }

pub type Kind = breach | recovery

// All that one mail says. It's fixed when the commit is handled, so a retry says the same.
pub data Notice {
  kind: Kind,
  commit: Text,
  size: ByteCount,
  limits: Limits,
  previous: Previous?,
  grew_most: List<Growth>,
}

// The section's size at the commit that was handled before this one.
pub data Previous { commit: Text, size: ByteCount, has_symbols: Bool }

// A mail that the relay hasn't yet accepted for every owner.
pub data Pending { notice: Notice, accepted_for: List<Text> = [] }

data Baseline { commit: Text, measurement: Measurement }

pub type Section {
  // Whether the last mail that was accepted for every owner was a breach.
  pub readonly is_breach_recorded: Bool = false,
  // The mails after that one, oldest first.
  pub readonly outbox: List<Pending> = [],
  baseline: Baseline? = none,
}
  // Breach and recovery mails alternate.
  claim if @outbox.size > 0 { (@outbox[0].notice.kind == :recovery) == @is_breach_recorded }
  claim every i in 1..@outbox.size { @outbox[i].notice.kind != @outbox[i - 1].notice.kind }

// A section starts within its budget, so its first mail is a breach.
pub fn Section.new() -> Section {
  claim not result.is_breach_recorded and result.outbox.is_empty()

  Section {}
}

// Returns whether the latest commit left the section in breach, even if its mail is still waiting.
pub fn Section.is_in_breach(self) -> Bool {
  if @outbox.last() is some(latest) { latest.notice.kind == :breach } else { @is_breach_recorded }
}

// Takes a commit's measurement, and queues a mail if that starts or ends a breach.
pub fn Section.measure(edit self, commit: Str, measurement: Measurement, limits: Limits) {
  claim @is_in_breach() == limits.is_breached(measurement.size, (old self).is_in_breach())
  claim @is_breach_recorded == old @is_breach_recorded
  claim if @is_in_breach() == (old self).is_in_breach() {
    @outbox == old @outbox
  } else {
    @outbox.last() is some(added)
      and @outbox == old @outbox + [added]
      and added.accepted_for.is_empty()
      and added.notice.commit == commit
      and added.notice.size == measurement.size
      and added.notice.limits == limits
  }

  was_in_breach = @is_in_breach()
  if limits.is_breached(measurement.size, was_in_breach) != was_in_breach {
    notice = Notice {
      kind: if was_in_breach { :recovery } else { :breach },
      commit,
      size: measurement.size,
      limits,
      previous: @baseline.map(baseline => baseline.summary()),
      grew_most: if was_in_breach { [] } else { @symbols_that_grew(measurement) },
    }

    @outbox.push(Pending { notice })
  }

  @baseline = Baseline { commit, measurement }
}

fn Section.symbols_that_grew(self, now: Measurement) -> List<Growth> {
  baseline = @baseline else return growth.grew_most(Map(), now.symbols)
  growth.grew_most(baseline.measurement.symbols, now.symbols)
}

fn Baseline.summary(self) -> Previous {
  Previous {
    commit: @commit,
    size: @measurement.size,
    has_symbols: not @measurement.symbols.is_empty(),
  }
}
