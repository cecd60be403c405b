// Sends the mails through the team's SMTP relay.
import codec
import settings
import sha256
import smtp
import server/mail
import ./config { Email }
import ./delivery { Mailer, Receipt }
import ./letters { Letter }

// A build shouldn't wait minutes for a relay that has hung. The wait for its last reply keeps the
// long default, since giving up on that one leads to a second copy.
const time_limits = mail.Options { command_timeout: 30s }

pub type Relay { smtp: mail.Relay, sender: Email, is_out_of_service: Bool = false }

pub table BadSetting | message: Str {
  address            | "SMTP has to be set to the relay's HOST:PORT"
  plain_address      | "with --no-tls, SMTP has to be set to a HOST:PORT on this machine"
  login              | "SMTP_LOGIN has to be USER:PASSWORD@HOST, with the host in SMTP, and needs TLS"
}

// Reads the relay's address and login from the environment. It doesn't connect yet.
pub fn from_env(sender: Email, uses_tls: Bool) -> Relay {
  relay = if uses_tls {
    mail.relay("SMTP") catch _ { fail BadSetting.address }
  } else {
    mail.relay_plain("SMTP") catch _ { fail BadSetting.plain_address }
  }

  if not settings.has("SMTP_LOGIN") { return Relay { smtp: relay, sender } }
  signed_in = relay.with_login_from_env("SMTP_LOGIN") catch _ { fail BadSetting.login }
  Relay { smtp: signed_in, sender }
}

pub Relay is Mailer {
  fn send(edit self, to: [Email], letter: Letter) -> Mailer.send {
    // The mail goes out at most once, to these owners, and only the relay's word marks it as
    // theirs.
    claim mail.send.calls.size <= 1
    claim before mail.send(_, written, _) { written == message(old @sender, to, letter) }
    claim if result is :ok(receipt) {
      every owner in receipt.accepted_for {
        last mail.send returned answer and was_accepted_for(details_of(answer), to, owner)
      }
    }

    if @is_out_of_service {
      problems = to.map(owner => "not sent to {owner}: the relay has already failed in this run")
      return :ok(Receipt { problems })
    }

    sent = details_of(mail.send(@smtp, message(@sender, to, letter), time_limits))
    @is_out_of_service = would_stop_any_mail(sent.stage)
    :ok(receipt_of(to, sent))
  }
}

fn details_of(take answer: mail.SendResult) -> mail.Receipt {
  match take answer {
    :accepted(sent)
      | :partly_accepted(sent)
      | :rejected(sent)
      | :outcome_unknown(sent)
      | :retry(sent) => sent
  }
}

// Whether a send that ended at this step did so before the relay was told anything about the mail.
// A later failure may be this mail's own, and then giving up on the rest would starve them.
fn would_stop_any_mail(stage: mail.Stage) -> Bool {
  stage is :connect | :greeting | :hello | :tls | :sign_in
}

fn message(sender: Email, to: [Email], letter: Letter) -> smtp.Mail {
  // The id comes from the text, so that a mailbox can tell a second copy from a new mail.
  digest = codec.hex(sha256.sha256(letter.body))
  domain = sender.cut_last('@').1 else panic("an address has a domain")
  smtp.Mail {
    sender: mailbox(sender),
    to: to.map(owner => mailbox(owner)),
    subject: letter.subject,
    text: letter.body,
    headers: [smtp.Header { name: "Auto-Submitted", value: "auto-generated" }],
    message_id: "{digest.first_bytes(32)}@{domain}",
  }
}

fn mailbox(email: Email) -> smtp.Mailbox {
  smtp.Mailbox { name: "", address: smtp.Address.parse(email) else panic("an Email is an address") }
}

spec fn was_accepted_for(sent: mail.Receipt, to: [Email], owner: Text) -> Bool {
  any index in 0..to.size {
    to[index] == owner and sent.recipients.get(index)?.status == :accepted
  }
}

fn receipt_of(to: [Email], sent: mail.Receipt) -> Receipt {
  claim result.accounts_for(to)

  // An owner counts as reached exactly if the relay accepted the mail, and not if it's in doubt.
  claim every owner: Text {
    result.accepted_for.has(owner) == was_accepted_for(sent, to, owner)
  }

  var receipt = Receipt {}
  for index, owner in to {
    recipient = sent.recipients.get(index) else panic("a receipt has an entry for every recipient")
    reason = reason_of(sent, recipient)
    match recipient.status {
      :accepted => receipt.accepted_for.push(owner)
      :retry => receipt.problems.push("not sent to {owner}: {reason}")
      :rejected => receipt.problems.push("rejected for {owner}: {reason}")
      :outcome_unknown => receipt.problems.push("not confirmed for {owner}: {reason}")
    }
  }

  receipt
}

fn reason_of(sent: mail.Receipt, recipient: mail.RecipientResult) -> Text {
  if sent.connect_error is some(error) { return "{error}" }
  if recipient.code != 0 { return "the relay said {recipient.code} {recipient.message}" }
  if sent.stage is :invalid { return "the mail can't be written: {sent.message}" }

  // The greeting went well, but the relay's list of features lacked something.
  if sent.stage is :hello and sent.code == 250 {
    return "the relay doesn't offer TLS, or doesn't take a login"
  }

  "the exchange broke off at the step {sent.stage.name}"
}
