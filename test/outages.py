#!/usr/bin/env python3
"""Has the relay fail at each step, while the built program, $PROGRAM, has mail for three sections."""
import itertools
import json
import os
import shutil

from loopback import Relay, ann, bob, make_certificate, server_context

cy = "cy@fw.test"
owners = [ann, bob, cy]
with open("budgets.json", "w") as file:
    sections = {f"s{i}": {"budget": 9, "margin": 0, "owners": [owner]} for i, owner in enumerate(owners)}
    json.dump({"sender": "ci@fw.test", "sections": sections}, file)

make_certificate("trusted")
relay = Relay()
relay.tls = server_context("genuine", "trusted", "IP:127.0.0.1")
relay.login = ("ci", "secret")


def build(exit_code, trouble=(None, None)):
    """Returns the run's standard error, and who got mail."""
    relay.trouble, relay.connections = trouble, 0
    errors, mails = relay.build(
        "c1", "s0 10\ns1 10\ns2 10\n", exit_code, flags=(),
        SSL_CERT_FILE=os.path.abspath("trusted.pem"), SMTP_LOGIN="ci:secret@127.0.0.1",
    )
    return errors, [owner for to, _ in mails for owner in to]


replies = [None, "421 busy", "530 sign in first", "535 wrong", "554 go away", "nonsense"]

# A relay that fails before it has been offered a mail is tried once a run. Every mail is reported,
# and waits for the next run.
for trouble in itertools.product(["greeting", "EHLO", "STARTTLS", "AUTH"], replies):
    errors, reached = build(1, trouble)
    assert reached == [] and relay.connections == 1, (trouble, relay.connections)
    assert all(f"for {owner}: " in errors or f"to {owner}: " in errors for owner in owners), errors
    assert build(0)[1] == owners, trouble
    shutil.rmtree("state")

# Trouble with one mail may come back on every run, so it mustn't hold up another section's.
for trouble in itertools.product([f"RCPT TO:<{ann}>"], replies):
    assert build(1, trouble)[1] == [bob, cy], trouble
    assert build(0)[1] == [ann], trouble
    shutil.rmtree("state")

# The same goes for a mail that it takes and doesn't confirm.
relay.hangs_up = True
assert build(1)[1] == owners
