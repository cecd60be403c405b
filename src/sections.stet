// What's remembered about one section on one branch: whether it's in breach, and the mails that its
// owners are still owed.
import json { Json }
import ./budgets { ByteCount, Limits }
import ./config { Email, Owners }
import ./growth { Growth }
import ./sizes { Measurement }

pub type Kind = breach | recovery

// All that one mail says. It's fixed when the commit is handled, so a retry says the same.
pub data Notice {
  kind: Kind,
  commit: Text,
  size: ByteCount,
  limits: Limits,
  previous: Previous?,
  grew_most: List<Growth>,
}

// The section's size at the commit that was handled before this one.
pub data Previous { commit: Text, size: ByteCount, has_symbols: Bool }

// A mail that the relay hasn't yet accepted for every owner.
pub data Pending { notice: Notice, accepted_for: List<Text> = [] }

data Baseline { commit: Text, measurement: Measurement }

pub type Section {
  // Whether the last mail that was accepted for every owner was a breach.
  pub readonly is_breach_recorded: Bool,
  // The mails after that one, oldest first.
  pub readonly outbox: List<Pending>,
  baseline: Baseline?,
}
  // Breach and recovery mails alternate.
  claim if @outbox.size > 0 { (@outbox[0].notice.kind == :recovery) == @is_breach_recorded }
  claim every i in 1..@outbox.size { @outbox[i].notice.kind != @outbox[i - 1].notice.kind }

pub Section is Json

// A section starts within its budget, so its first mail is a breach.
pub fn Section.new() -> Section {
  claim not result.is_breach_recorded and result.outbox.is_empty()

  Section { is_breach_recorded: false, outbox: [], baseline: none }
}

// Returns whether the latest commit left the section in breach, even if its mail is still waiting.
pub fn Section.is_in_breach(self) -> Bool {
  // Each waiting mail turns the recorded standing around.
  claim result == (@is_breach_recorded == (@outbox.size % 2 == 0))

  proof kind_by_position(self, @outbox.size - 1)

  if @outbox.last() is some(latest) { latest.notice.kind == :breach } else { @is_breach_recorded }
}

proof fn kind_by_position(section: Section, index: Int) {
  claim if 0 <= index < section.outbox.size {
    (section.outbox[index].notice.kind == :recovery)
      == (section.is_breach_recorded == (index % 2 == 0))
  }

  if index > 0 { kind_by_position(section, index - 1) }
}

// Whether this is what handling a commit makes of the section `was`.
pub spec fn Section.is_after_commit(
  self,
  was: Section,
  commit: Str,
  measurement: Measurement,
  limits: Limits,
) -> Bool {
  has_right_standing = @is_in_breach()
    == (measurement.size > limits.budget
      or (was.is_in_breach() and measurement.size > limits.budget - limits.margin))

  // One mail is queued if a breach starts or ends, and none otherwise.
  has_right_mails = if @is_in_breach() == was.is_in_breach() {
    @outbox == was.outbox
  } else {
    @outbox.last() is some(added)
      and @outbox == was.outbox + [added]
      and added.accepted_for.is_empty()
      and (added.notice.kind == :breach) == @is_in_breach()
      and added.notice.commit == commit
      and added.notice.size == measurement.size
      and added.notice.limits == limits
      and added.notice.is_compared_with(was.baseline, measurement)
  }

  // The next commit is compared with this one, whether or not this one queued a mail.
  is_new_baseline = @baseline is some(baseline)
    and baseline.commit == commit
    and identical(baseline.measurement, measurement)

  has_right_standing
    and has_right_mails
    and is_new_baseline
    and @is_breach_recorded == was.is_breach_recorded
}

// Whether the mail's earlier size and its symbols come from comparing `now` with the baseline.
spec fn Notice.is_compared_with(self, baseline: Baseline?, now: Measurement) -> Bool {
  match baseline {
    some(earlier) => @previous is some(previous)
      and previous.commit == earlier.commit
      and previous.size == earlier.measurement.size
      and previous.has_symbols == (earlier.measurement.symbols.size > 0)
      and (@kind == :recovery
        or @grew_most == growth.grew_most(earlier.measurement.symbols, now.symbols))
    none => @previous is none
      and (@kind == :recovery or @grew_most == growth.grew_most(Map(), now.symbols))
  }
}

// Takes a commit's measurement, and queues a mail if that starts or ends a breach.
pub fn Section.measure(edit self, commit: Str, measurement: Measurement, limits: Limits) {
  claim @is_after_commit(old self, commit, measurement, limits)

  // Nobody is alarmed about a size that fits, or told that one has recovered while it doesn't.
  claim every pending in @outbox[(old @outbox).size..] {
    (pending.notice.kind == :breach) == (pending.notice.size > pending.notice.limits.budget)
  }

  was_in_breach = @is_in_breach()
  if limits.is_breached(measurement.size, was_in_breach) != was_in_breach {
    notice = Notice {
      kind: if was_in_breach { :recovery } else { :breach },
      commit,
      size: measurement.size,
      limits,
      previous: @baseline.map(baseline => baseline.summary()),
      grew_most: if was_in_breach { [] } else { @symbols_that_grew(measurement) },
    }

    @outbox.push(Pending { notice })
  }

  @baseline = Baseline { commit, measurement }
}

// Returns the owners whose next mail is the one at `index`. So an owner who can't be reached gets
// no mail out of order, and doesn't hold up the others.
pub fn Section.due_to(self, index: Size, owners: Owners) -> List<Email> {
  require index < @outbox.size
  claim every owner in result { owners.has(owner) }
  claim every owner in owners {
    result.has(owner)
      == (not @outbox[index].accepted_for.has(owner)
        and every earlier in 0..index { @outbox[earlier].accepted_for.has(owner) })
  }

  owners.filter(owner => {
    not @outbox[index].accepted_for.has(owner)
      and @outbox[..index].all(earlier => earlier.accepted_for.has(owner))
  })
}

// Whether the next commit is judged and compared just as it would be in `was`.
pub spec fn Section.has_standing_of(self, was: Section) -> Bool {
  @is_in_breach() == was.is_in_breach() and identical(@baseline, was.baseline)
}

// Whether this is `was`, with the mail at `index` marked as accepted for these owners too.
pub spec fn Section.is_after_noting(self, was: Section, index: Int, owners: [Text]) -> Bool {
  @has_standing_of(was)
    and @is_breach_recorded == was.is_breach_recorded
    and @outbox.size == was.outbox.size
    and every i, pending in was.outbox {
      @outbox[i].notice == pending.notice
        and @outbox[i].accepted_for
          == if i == index { pending.accepted_for + owners } else { pending.accepted_for }
    }
}

pub fn Section.note_accepted(edit self, index: Size, owners: [Text]) {
  require index < @outbox.size
  claim @is_after_noting(old self, index, owners)

  @outbox[index].accepted_for.extend(owners)
}

// If every owner has the oldest waiting mail, records its breach or recovery and returns true.
pub fn Section.record_oldest(edit self, owners: Owners) -> Bool {
  claim result
    == ((old @outbox).first() is some(oldest)
      and every owner in owners { oldest.accepted_for.has(owner) })
  claim if result {
    @outbox == (old @outbox)[1..] and @is_breach_recorded != old @is_breach_recorded
  } else {
    identical(self, old self)
  }

  // Sending mail never starts or ends a breach.
  claim @has_standing_of(old self)

  oldest = @outbox.first() else return false
  if not owners.all(owner => oldest.accepted_for.has(owner)) { return false }

  @is_breach_recorded = @outbox.remove(0).notice.kind == :breach
  true
}

pub spec fn Pending.is_accepted_for_all(self, owners: [Text]) -> Bool {
  every owner in owners { @accepted_for.has(owner) }
}

// Whether this is `was`, without just the mails before the first one that some owner lacks.
pub spec fn Section.is_after_recording(self, was: Section, owners: [Text]) -> Bool {
  recorded = was.outbox.size - @outbox.size
  @has_standing_of(was)
    and recorded >= 0
    and @outbox == was.outbox[recorded..]
    and every i in 0..recorded { was.outbox[i].is_accepted_for_all(owners) }
    and (@outbox.is_empty() or not @outbox[0].is_accepted_for_all(owners))
}

fn Section.symbols_that_grew(self, now: Measurement) -> List<Growth> {
  baseline = @baseline else return growth.grew_most(Map(), now.symbols)
  growth.grew_most(baseline.measurement.symbols, now.symbols)
}

fn Baseline.summary(self) -> Previous {
  Previous {
    commit: @commit,
    size: @measurement.size,
    has_symbols: not @measurement.symbols.is_empty(),
  }
}
