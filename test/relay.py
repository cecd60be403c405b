#!/usr/bin/env python3
"""Runs the built program, $PROGRAM, against a small SMTP relay on the loopback address."""
import email
import email.policy
import json
import os
import socketserver
import subprocess
import threading

refusals = {}  # The reply to RCPT for each address that's refused.
hangs_up = False  # Whether the relay takes a mail and then doesn't confirm it.
received = []


class Relay(socketserver.StreamRequestHandler):
    def reply(self, text):
        self.wfile.write(text.encode() + b"\r\n")

    def handle(self):
        recipients = []
        self.reply("220 ready")
        for line in self.rfile:
            verb = line[:4].upper()
            if verb == b"RCPT":
                address = line.decode().split("<")[1].split(">")[0]
                self.reply(refusals.get(address, "250 ok"))
                if address not in refusals:
                    recipients.append(address)
            elif verb == b"DATA":
                self.reply("354 go on")
                text = b"".join(part.removeprefix(b".") for part in iter(self.rfile.readline, b".\r\n"))
                received.append((recipients, email.message_from_bytes(text, policy=email.policy.default)))
                if hangs_up:
                    return
                self.reply("250 queued")
            elif verb == b"QUIT":
                return
            else:
                self.reply("250 ok")


server = socketserver.TCPServer(("127.0.0.1", 0), Relay)
threading.Thread(target=server.serve_forever, daemon=True).start()


def build(commit, sizes, exit_code, flags=("--no-tls",)):
    """Returns the run's standard error, and the mails that the relay got during it."""
    received.clear()
    run = subprocess.run(
        [os.environ["PROGRAM"], "--config", "budgets.json", "--state", "state", "--branch", "main",
         "--commit", commit, *flags],
        env={"SMTP": f"127.0.0.1:{server.server_address[1]}"},
        input=sizes, capture_output=True, encoding="utf-8", timeout=60,
    )
    assert run.returncode == exit_code, run
    return run.stderr, list(received)


ann, bob = "ann@fw.test", "bob@fw.test"
with open("budgets.json", "w") as file:
    text_section = {"budget": 1000, "margin": 100, "owners": [ann, bob]}
    json.dump({"sender": "ci@fw.test", "sections": {".text": text_section}}, file)

# Nothing goes out unencrypted unless that's asked for.
errors, mails = build("c1", ".text 1001\n.text 70 größe<int>()\n", 1, flags=())
assert mails == [] and "TLS" in errors, errors

# An owner who's refused, for now or for good, doesn't make the other get a second copy.
refusals[bob] = "450 try later"
errors, [(to, breach)] = build("c1", "", 1)
assert to == [ann] and f"not sent to {bob}: the relay said 450 try later" in errors, errors
assert breach["Subject"] == "[main] Size breach: .text is 1 byte over budget"
assert breach.get_content().startswith(".text is 1 byte over its budget.")
assert "70  größe<int>()" in breach.get_content()

refusals[bob] = "550 no such user"
errors, [(to, recovery)] = build("c2", ".text 900\n", 1)
assert to == [ann] and "Size recovery" in recovery["Subject"]
assert f"rejected for {bob}: the relay said 550 no such user" in errors, errors

refusals.clear()
_, mails = build("c2", "", 0)
assert [(to, mail["Message-ID"]) for to, mail in mails] == [
    ([bob], breach["Message-ID"]),
    ([bob], recovery["Message-ID"]),
]

# A mail that wasn't confirmed is sent again under the same id.
hangs_up = True
errors, [(_, first)] = build("c3", ".text 2000\n", 1)
assert f"not confirmed for {ann}" in errors, errors
hangs_up = False
_, [(to, second)] = build("c4", ".text 2001\n", 0)
assert to == [ann, bob] and second["Message-ID"] == first["Message-ID"] != breach["Message-ID"]
