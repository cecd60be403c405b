// size-mailer --config FILE --state FOLDER --branch NAME --commit ID [SIZES]
//
// Checks one commit's section sizes against their budgets, and mails the owners of each section
// that has gone over its budget or has recovered.
must only panic explicitly

import cli
import io
import system
import ./branches { Branch, Unmeasured }
import ./config { BadConfig, Config }
import ./delivery { Attempt, Mailer, NotSaved, StateFile }
import ./letters { in_bytes }
import ./relays
import ./sizes { BadLine, Sizes }
import ./state_files { Damaged }

// Only `deliver` saves the state or sends mail, so its claims are about the whole program.
claim never uses StateFile except [delivery.deliver]
claim never uses Mailer except [delivery.deliver]
claim never uses files except [files.read, state_files.open, StateFile.save]
claim never uses network except [Mailer.send]

// Mails a section's owners when a commit takes it over its size budget, and when it recovers. Set
// SMTP to the relay's HOST:PORT, and SMTP_LOGIN to USER:PASSWORD@HOST if it needs a login.
data Options {
  config: cli.File,  // the budgets, margins and owners, in JSON
  state: cli.File,   // the folder that keeps a file for each branch
  branch: Name,      // the branch that was built
  commit: Name,      // the commit that was built
  no_tls: Bool,      // use a relay on this machine that has no TLS
  sizes: cli.File?,  // the section and symbol sizes, or else standard input
}

Options is cli.Cli {
  config as "--config FILE"
  state as "--state FOLDER"
  branch as "--branch NAME"
  commit as "--commit ID"
  sizes as "SIZES"
}

// An empty name usually comes from a variable that the build forgot to set.
type Name = Text
  where not it.is_blank() and it.chars.all(c => not c.is_unsafe_to_print()),
    "must be a line of text"

const exit_mail_waiting: u8 = 1
const exit_bad_input: u8 = 2
const exit_bad_state: u8 = 3

data Stop { exit_code: u8, message: Text }

fn bad_input(message: Str) -> Stop { Stop { exit_code: exit_bad_input, message } }
fn bad_state(message: Str) -> Stop { Stop { exit_code: exit_bad_state, message } }

fn read_config(file: cli.File) -> Config {
  config.parse(io.read(file.path())) catch e {
    fail match e {
      io.Error(reason) => bad_input("{reason}")
      BadConfig(bad) => bad_input("{file.text()}: {bad.message}")
    }
  }
}

fn read_sizes(file: cli.File?, budgets: Config) -> Sizes {
  sizes.parse(io.reader_or_stdin(file?.path()).read_all(), budgets.sections.keys()) catch e {
    fail match e {
      io.Error(reason) => bad_input("{reason}")
      BadLine(bad) => bad_input("line {bad.number} of the sizes: {bad.problem.message}")
    }
  }
}

fn run(options: Options) -> u8 {
  // The commit is handled once, on the state that was loaded, with the config and sizes as read.
  claim Branch.handle.calls.size <= 1 and delivery.deliver.calls.size <= 1
  claim before state_files.open(_, name) { name == options.branch }
  claim before Branch.handle(branch, commit, measured, budgets) {
    commit == options.commit
      and last state_files.BranchFile.load returned loaded
      and identical(branch, loaded)
      and last read_sizes returned given
      and identical(measured, given)
      and last read_config returned parsed
      and identical(budgets, parsed)
  }

  // Delivery starts from the state that this left.
  claim before delivery.deliver(branch, name, budgets) {
    name == options.branch
      and any Branch.handle(handled, _, _, used) returned _ {
        identical(branch, handled) and identical(budgets, used)
      }
  }

  // A run only exits with 0 if no section that has a budget is left with waiting mail.
  claim if succeeds and result == 0 {
    any delivery.deliver(branch, _, budgets) returned _ {
      every name, _ in budgets.sections { delivery.has_no_waiting_mail(branch, name) }
    }
  }

  budgets = read_config(options.config)
  measured = read_sizes(options.sizes, budgets)
  relay = relays.from_env(budgets.sender, uses_tls: not options.no_tls) catch e {
    fail bad_input(e.message)
  }

  file = state_files.open(options.state.path(), options.branch) catch e { fail bad_state("{e}") }
  var branch = file.load() catch e {
    fail match e {
      io.Error(reason) => bad_state("{reason}")
      Damaged(damaged) => bad_state(damaged.message)
    }
  }

  is_new = not branch.commits.has(options.commit)
  branch.handle(options.commit, measured, budgets) catch e {
    fail bad_input("no size was given for {e.section}. If it's empty, give 0")
  }

  var attempts = List<Attempt>()
  with Mailer = take relay, StateFile = file {
    attempts = delivery.deliver(edit branch, options.branch, budgets) catch e {
      fail bad_state("the state wasn't saved: {e.reason}")
    }
  }

  if is_new {
    print_standings(branch, measured, budgets)
  } else {
    Console.print("{options.commit} has been seen before")
  }

  report_attempts(attempts)
}

fn print_standings(branch: Branch, measured: Sizes, budgets: Config) {
  for name, policy in budgets.sections {
    size = measured.get(name)?.size else panic("a new commit has every section's size")
    standing = if branch.is_in_breach(name) { "in breach" } else { "ok" }
    Console.print(
      "{name}: {size.with_commas()} of {in_bytes(policy.limits.value.budget)}, {standing}"
    )
  }
}

fn report_attempts(attempts: [Attempt]) -> u8 {
  claim result == if delivery.all_went_well(attempts) { 0 } else { exit_mail_waiting }

  for attempt in attempts {
    reached = attempt.receipt.accepted_for
    if not reached.is_empty() {
      Console.print("mailed {reached.join(", ")}: {attempt.subject}")
    }

    for problem in attempt.receipt.problems { _ = report(0, "{attempt.subject}: {problem}") }
  }

  if attempts.all(attempt => attempt.receipt.problems.is_empty()) { return 0 }
  report(exit_mail_waiting, "the next run on this branch will try again")
}

// Prints the message on standard error, with any control characters escaped, and returns the code.
fn report(exit_code: u8, message: Str) -> u8 {
  io.report(exit_code, "size-mailer: {system.unquoted_line(message)}")
}

fn main() -> u8 {
  options = cli.read<Options>("size-mailer") catch e { return cli.report(e) }
  run(options) catch stop { report(stop.exit_code, stop.message) }
}
