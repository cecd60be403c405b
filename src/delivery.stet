// Sends a branch's waiting mails, and saves its state around each one so that none is lost.
import ./branches { Branch }
import ./config { Config, Email, Owners }
import ./letters { Letter }

// Who the relay accepted a mail for, and why it didn't for the others.
pub data Receipt { accepted_for: List<Text> = [], problems: List<Text> = [] }

pub port Mailer {
  send(to: [Email], letter: Letter) within forever -> Receipt
}

pub port StateFile {
  save(branch: Branch) keeps within forever -> saved | failed(Text)
}

pub data NotSaved { reason: Text }

// One try at sending one mail.
pub data Attempt { subject: Text, receipt: Receipt }

// Tries each waiting mail once. Those that the relay doesn't accept stay for the next run.
pub fn deliver(edit branch: Branch, branch_name: Str, config: Config) -> List<Attempt> {
  // Nothing is sent unless the state has been saved, and the latest save worked.
  claim before Mailer.send(_, _) { last StateFile.save returned :saved }

  // A mail is saved before it's sent. Otherwise a crash could forget a breach mail that went out,
  // and its owners would never hear of the recovery.
  save(branch)

  var attempts = List<Attempt>()
  for name, policy in config.sections {
    if not branch.sections.has(name) { continue }  // Its budget is newer than the latest commit.

    for index in 0..branch.section(name).outbox.size {
      to = branch.section(name).due_to(index, policy.owners)
      if to.is_empty() { continue }

      letter = letters.write(branch_name, name, branch.section(name).outbox[index].notice)
      receipt = send(to, letter)
      if not receipt.accepted_for.is_empty() {
        branch.note_accepted(name, index, receipt.accepted_for)
        save(branch)
      }

      attempts.push(Attempt { subject: letter.subject, receipt })
    }

    if branch.record_accepted(name, policy.owners) { save(branch) }
  }

  attempts
}

fn send(to: [Email], letter: Letter) -> Receipt {
  match Mailer.send(to, letter) {
    :ok(receipt) => receipt
    :timed_out | :canceled | :malformed => Receipt { problems: ["the send was interrupted"] }
  }
}

fn save(branch: Branch) {
  match StateFile.save(branch) {
    :saved => {}
    :failed(reason) => fail NotSaved { reason }
    :timed_out | :canceled | :malformed => fail NotSaved { reason: "the save was interrupted" }
  }
}
