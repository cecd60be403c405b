// What's remembered about one branch, and how a commit changes it.
import json { Json }
import ./budgets { Limits }
import ./config { Config, Owners }
import ./sections { Section }
import ./sizes { Sizes }

pub type Branch { pub readonly commits: Set<Text>, pub readonly sections: Map<Text, Section> }

pub Branch is Json { is_saved = true }

// Counting a section that wasn't measured as empty would end its breach on a broken build step.
pub data Unmeasured { section: Text }

pub fn Branch.new() -> Branch {
  claim result.commits.is_empty() and result.sections.is_empty()

  Branch { commits: Set(), sections: Map() }
}

pub fn Branch.is_in_breach(self, name: Str) -> Bool {
  @sections.get(name) is some(section) and section.is_in_breach()
}

spec fn extends(was: Section, now: Section) -> Bool {
  now.is_breach_recorded == was.is_breach_recorded
    and now.outbox.size >= was.outbox.size
    and every i in 0..was.outbox.size { now.outbox[i] == was.outbox[i] }
}

// Whether the section is what this commit makes of the one in `was`, or of a new one.
spec fn Branch.has_handled(
  self,
  was: Branch,
  name: Str,
  commit: Str,
  sizes: Sizes,
  limits: Limits,
) -> Bool {
  @sections.get(name) is some(section)
    and sizes.get(name) is some(measured)
    and section.is_after_commit(was.sections.get(name) else Section.new(), commit, measured, limits)
}

// Checks a commit's sizes against the budgets, and queues the mails that are due.
pub fn Branch.handle(edit self, commit: Str, sizes: Sizes, config: Config) {
  spec is_new = not (old @commits).has(commit)

  // A commit that's seen twice changes nothing, and none is forgotten.
  claim if not is_new or fails { identical(self, old self) }
  claim if succeeds { @commits.has(commit) }
  claim every seen in old @commits { @commits.has(seen) }

  // No other commit is taken for one that has been seen.
  claim every seen in @commits { seen == commit or (old @commits).has(seen) }

  // A commit is only refused if it lacks a size.
  claim succeeds == (not is_new or every name, _ in config.sections { sizes.has(name) })

  // A section is in breach if it's over budget, or was in breach and hasn't cleared the margin.
  claim if succeeds and is_new {
    every name, policy in config.sections {
      limits = policy.limits.value
      sizes.get(name) is some(measured)
        and @is_in_breach(name)
          == (measured.size > limits.budget
            or ((old self).is_in_breach(name) and measured.size > limits.budget - limits.margin))
    }
  }

  // Each section that has a budget gets the commit once, with its own size and limits.
  claim if succeeds and is_new {
    every name, policy in config.sections {
      @has_handled(old self, name, commit, sizes, policy.limits.value)
    }
  }

  // No other section is changed, added or dropped.
  claim every name: Text {
    config.sections.has(name) or identical(@sections.get(name), (old @sections).get(name))
  }

  // A new commit loses no waiting mail, and records nothing as sent.
  claim every name, was in old @sections { @sections.get(name) is some(now) and extends(was, now) }

  if @commits.has(commit) { return }
  for name, _ in config.sections {
    if not sizes.has(name) { fail Unmeasured { section: name } }
  }

  for name, policy in config.sections {
    invariant every other: Text {
      if config.sections.get(other) is some(rule) and not _rest.has(other) {
        @has_handled(old self, other, commit, sizes, rule.limits.value)
      } else {
        identical(@sections.get(other), (old @sections).get(other))
      }
    }

    measurement = sizes.get(name) else panic("every section has a size")
    @sections.get_or_insert(name, Section.new()).measure(commit, measurement, policy.limits.value)
  }

  @commits.add(commit)
}

pub fn Branch.section(self, name: Str) -> read Section {
  @sections.get(name) else panic("only sections of this branch are asked for")
}

// Whether nothing but this section differs from `was`.
pub spec fn Branch.differs_only_in(self, was: Branch, name: Str) -> Bool {
  identical(@commits, was.commits) and every other: Text {
    other == name or identical(@sections.get(other), was.sections.get(other))
  }
}

pub fn Branch.note_accepted(edit self, name: Str, index: Size, owners: [Text]) {
  proved require @sections.get(name) is some(section) and index < section.outbox.size
  claim @differs_only_in(old self, name)
  claim (old @sections).get(name) is some(was)
    and @sections.get(name) is some(now)
    and now.is_after_noting(was, index, owners)
  claim every other: Text { @is_in_breach(other) == (old self).is_in_breach(other) }

  edit section = @sections.get(name) else panic("the mail came from this section")
  section.note_accepted(index, owners)
}

// Records each of the section's mails that every owner has. Returns whether there were any.
pub fn Branch.record_accepted(edit self, name: Str, owners: Owners) -> Bool {
  claim @differs_only_in(old self, name)
  claim if (old @sections).get(name) is some(was) {
    @sections.get(name) is some(now)
      and now.is_after_recording(was, owners)
      and result == (now.outbox.size < was.outbox.size)
  } else {
    not result and not @sections.has(name)
  }

  claim if not result { identical(self, old self) }
  claim every other: Text { @is_in_breach(other) == (old self).is_in_breach(other) }

  edit section = @sections.get(name) else return false
  spec was = section
  var has_changed = false
  while section.record_oldest(owners) {
    invariant section.has_standing_of(was) and section.outbox.size <= was.outbox.size
    invariant section.outbox == was.outbox[was.outbox.size - section.outbox.size..]
    invariant every i in 0..was.outbox.size - section.outbox.size {
      was.outbox[i].is_accepted_for_all(owners)
    }

    invariant has_changed == (section.outbox.size < was.outbox.size)
    invariant has_changed or identical(section, was)

    has_changed = true
  }

  has_changed
}
