// Sends a branch's waiting mails, and saves its state around each one so that none is lost.
import ./branches { Branch }
import ./config { Config, Email, Owners }
import ./letters { Letter }
import ./sections { Notice, Pending, Section }

// Who the relay accepted a mail for, and why it didn't for the others.
pub data Receipt { accepted_for: List<Text> = [], problems: List<Text> = [] }

// Whether the receipt reports a problem unless the mail was accepted for all of them.
pub spec fn Receipt.accounts_for(self, to: [Email]) -> Bool {
  not @problems.is_empty() or every owner in to { @accepted_for.has(owner) }
}

pub port Mailer {
  send(to: [Email], letter: Letter) within forever -> Receipt
    claim if result is :ok(receipt) { receipt.accounts_for(to) }
}

pub port StateFile {
  save(branch: Branch) keeps within forever -> saved | failed(Text)
}

pub data NotSaved { reason: Text }

// One try at sending one mail.
pub data Attempt { subject: Text, receipt: Receipt }

// Whether the relay has accepted this mail of the section for the owner, in this run or before it.
spec fn has_reached(name: Str, mail: Pending, owner: Text) -> Bool {
  mail.accepted_for.has(owner) or any send(_, section, notice, _) returned attempt {
    section == name and notice == mail.notice and attempt.receipt.accepted_for.has(owner)
  }
}

// Whether a mail has only left the queue once it reached every owner, and the rest keep their order
// and their contents. Those keep their marks too, and are only marked for an owner they've reached.
spec fn section_loses_no_mail(now: Section, was: Section, name: Str, owners: [Text]) -> Bool {
  recorded = was.outbox.size - now.outbox.size
  now.has_standing_of(was)
    and recorded >= 0
    and every i in 0..recorded {
      every owner in owners { has_reached(name, was.outbox[i], owner) }
    }
    and every i, mail in now.outbox {
      mail.notice == was.outbox[recorded + i].notice
        and every owner in was.outbox[recorded + i].accepted_for { mail.accepted_for.has(owner) }
        and every owner in mail.accepted_for { has_reached(name, was.outbox[recorded + i], owner) }
    }
}

// Whether that's true of each section that has a budget, and all else is as it was.
spec fn loses_no_mail(now: Branch, was: Branch, config: Config) -> Bool {
  identical(now.commits, was.commits) and every name: Text {
    if config.sections.get(name) is some(policy) and was.sections.get(name) is some(earlier) {
      now.sections.get(name) is some(later)
        and section_loses_no_mail(later, earlier, name, policy.owners)
    } else {
      identical(now.sections.get(name), was.sections.get(name))
    }
  }
}

// Whether this is one of the section's waiting mails, and the next one for each owner in `to`.
spec fn is_due(was: Section, name: Str, notice: Notice, to: [Email], owners: [Text]) -> Bool {
  any index in 0..was.outbox.size {
    was.outbox[index].notice == notice and every owner in to {
      owners.has(owner)
        and not was.outbox[index].accepted_for.has(owner)
        and every earlier in 0..index { has_reached(name, was.outbox[earlier], owner) }
    }
  }
}

pub spec fn all_went_well(attempts: [Attempt]) -> Bool {
  every attempt in attempts { attempt.receipt.problems.is_empty() }
}

pub spec fn has_no_waiting_mail(branch: Branch, name: Str) -> Bool {
  if branch.sections.get(name) is some(section) { section.outbox.is_empty() }
}

// Whether the latest save worked, and was of this state.
spec fn is_saved(branch: Branch) -> Bool {
  last StateFile.save(saved) returned :saved and identical(saved, branch)
}

// Tries each waiting mail once. Those that the relay doesn't accept stay for the next run.
pub fn deliver(edit branch: Branch, branch_name: Str, config: Config) -> List<Attempt> {
  // Nothing is sent unless the state has been saved, and the latest save worked.
  claim before Mailer.send(_, _) { last StateFile.save returned :saved }

  // No mail is lost, and no commit or standing changes, in any state that a crash could leave.
  claim before StateFile.save(saved) { loses_no_mail(saved, old branch, config) }
  claim if succeeds { is_saved(branch) }
  claim branch.commits == (old branch).commits
  claim every name: Text { branch.is_in_breach(name) == (old branch).is_in_breach(name) }

  // Nobody gets another section's mail, one out of order, or one that was marked as theirs already.
  claim before send(titled, name, notice, to) {
    titled == branch_name
      and config.sections.get(name) is some(policy)
      and (old branch).sections.get(name) is some(was)
      and is_due(was, name, notice, to, policy.owners)
  }

  claim never uses Mailer except [send]

  // No mail is left waiting unless a problem is reported.
  claim if succeeds and all_went_well(result) {
    every name, _ in config.sections { has_no_waiting_mail(branch, name) }
  }

  // A mail is saved before it's sent. Otherwise a crash could forget a breach mail that went out,
  // and its owners would never hear of the recovery.
  save(branch)

  var attempts = List<Attempt>()
  for name, policy in config.sections {
    invariant loses_no_mail(branch, old branch, config) and is_saved(branch)
    invariant branch.commits == (old branch).commits
    invariant every other: Text {
      branch.is_in_breach(other) == (old branch).is_in_breach(other)
    }

    invariant if all_went_well(attempts) {
      every other, _ in config.sections { _rest.has(other) or has_no_waiting_mail(branch, other) }
    }

    invariant every other: Text {
      if _rest.has(other) {
        identical(branch.sections.get(other), (old branch).sections.get(other))
      }
    }

    if not branch.sections.has(name) { continue }  // Its budget is newer than the latest commit.
    attempts.append(deliver_section(edit branch, branch_name, name, policy.owners))
  }

  attempts
}

// Like `loses_no_mail`, where only this section may change.
spec fn only_delivers(now: Branch, was: Branch, name: Str, owners: [Text]) -> Bool {
  now.differs_only_in(was, name)
    and now.sections.get(name) is some(later)
    and was.sections.get(name) is some(earlier)
    and section_loses_no_mail(later, earlier, name, owners)
}

spec fn is_saved_or_unchanged(now: Branch, was: Branch) -> Bool {
  if StateFile.save called { is_saved(now) } else { identical(now, was) }
}

fn deliver_section(
  edit branch: Branch,
  branch_name: Str,
  name: Str,
  owners: Owners,
) -> List<Attempt> {
  proved require branch.sections.has(name)
  claim only_delivers(branch, old branch, name, owners)
  claim before StateFile.save(saved) { only_delivers(saved, old branch, name, owners) }
  claim before send(titled, section, notice, to) {
    titled == branch_name
      and section == name
      and (old branch).sections.get(name) is some(was)
      and is_due(was, name, notice, to, owners)
  }

  claim if succeeds { is_saved_or_unchanged(branch, old branch) }

  // These mention no calls, so that the proofs in main can use what follows from them.
  claim branch.differs_only_in(old branch, name)
  claim branch.is_in_breach(name) == (old branch).is_in_breach(name)
  claim if succeeds and all_went_well(result) { has_no_waiting_mail(branch, name) }

  var attempts = List<Attempt>()
  for index in 0..branch.section(name).outbox.size {
    invariant only_delivers(branch, old branch, name, owners)
    invariant is_saved_or_unchanged(branch, old branch)
    invariant if all_went_well(attempts) {
      every done in 0..index {
        branch.section(name).outbox[done].is_accepted_for_all(owners)
      }
    }

    invariant branch.differs_only_in(old branch, name) and branch.sections.has(name)
    invariant branch.is_in_breach(name) == (old branch).is_in_breach(name)
    invariant branch.section(name).outbox.size == (old branch).section(name).outbox.size

    spec queue = branch.section(name).outbox
    to = branch.section(name).due_to(index, owners)

    // While all goes well, each owner either has this mail or is due it.
    prove if all_went_well(attempts) {
      every owner in owners { queue[index].accepted_for.has(owner) or to.has(owner) }
    }

    if to.is_empty() { continue }

    prove every owner in to {
      every earlier in 0..index {
        has_reached(name, (old branch).section(name).outbox[earlier], owner)
      }
    }

    attempt = send(branch_name, name, branch.section(name).outbox[index].notice, to)
    if not attempt.receipt.accepted_for.is_empty() {
      branch.note_accepted(name, index, attempt.receipt.accepted_for)
      prove only_delivers(branch, old branch, name, owners)
      save(branch)
    }

    // These steps make the last invariant quick to prove.
    spec now = branch.section(name).outbox
    prove every done in 0..index { now[done].accepted_for == queue[done].accepted_for }
    prove now[index].accepted_for == queue[index].accepted_for + attempt.receipt.accepted_for
    prove if all_went_well(attempts) and attempt.receipt.problems.is_empty() {
      now[index].is_accepted_for_all(owners)
    }

    attempts.push(attempt)
  }

  spec was = (old branch).section(name)
  spec marked = branch.section(name)

  // Every mark is true, so a mail that's marked for all its owners has reached them all.
  prove every i in 0..was.outbox.size {
    every owner in marked.outbox[i].accepted_for { has_reached(name, was.outbox[i], owner) }
  }

  if branch.record_accepted(name, owners) {
    spec recorded = was.outbox.size - branch.section(name).outbox.size
    prove every i in 0..recorded { marked.outbox[i].is_accepted_for_all(owners) }
    prove every i in 0..recorded {
      every owner in owners { has_reached(name, was.outbox[i], owner) }
    }

    prove only_delivers(branch, old branch, name, owners)
    save(branch)
  }

  attempts
}

fn send(branch_name: Str, section: Str, notice: Notice, to: [Email]) -> Attempt {
  claim Mailer.send.calls.size == 1
  claim result.receipt.accounts_for(to)
  claim before Mailer.send(recipients, letter) {
    recipients == to and letter == letters.write(branch_name, section, notice)
  }

  // A mail only counts as accepted if the mailer said so.
  claim if last Mailer.send returned :ok(receipt) {
    result.receipt == receipt
  } else {
    result.receipt.accepted_for.is_empty()
  }

  letter = letters.write(branch_name, section, notice)
  receipt = match Mailer.send(to, letter) {
    :ok(receipt) => receipt
    :timed_out | :canceled | :malformed => Receipt { problems: ["the send was interrupted"] }
  }

  Attempt { subject: letter.subject, receipt }
}

fn save(branch: Branch) {
  match StateFile.save(branch) {
    :saved => {}
    :failed(reason) => fail NotSaved { reason }
    :timed_out | :canceled | :malformed => fail NotSaved { reason: "the save was interrupted" }
  }
}
