#!/usr/bin/env python3
"""Has the built program, $PROGRAM, send in its default way: by STARTTLS, with or without a login."""
import os
import pathlib

from loopback import Relay, ann, bob, make_certificate, server_context, write_config

make_certificate("trusted")
make_certificate("stranger")
genuine = server_context("genuine", "trusted", "IP:127.0.0.1")
forged = server_context("forged", "stranger", "IP:127.0.0.1")
misnamed = server_context("misnamed", "trusted", "DNS:other.test")

relay = Relay()
write_config([ann, bob])

# The password has both of the characters that divide SMTP_LOGIN.
password = "open:sesame@dawn"


def build(commit, sizes, exit_code, password=None, flags=()):
    login = {"SMTP_LOGIN": f"ci:{password}@127.0.0.1"} if password else {}
    errors, mails = relay.build(
        commit, sizes, exit_code, flags, SSL_CERT_FILE=os.path.abspath("trusted.pem"), **login
    )
    assert "sesame" not in errors + pathlib.Path("state/main.json").read_text(), errors
    return errors, mails


relay.tls = genuine
_, [(to, breach)] = build("c1", ".text 1001\n", 0)
assert to == [ann, bob] and "Size breach" in breach["Subject"]

# A relay that can't prove who it is gets neither the password nor the mail.
relay.login = ("ci", password)
for relay.tls, reason in [(None, "doesn't offer TLS"), (forged, "certificate"), (misnamed, "certificate")]:
    errors, mails = build("c2", ".text 900\n", 1, password)
    assert mails == [] and reason in errors, errors
assert "AUTH" not in [verb for verb, _ in relay.commands]

# The mail also waits while the login is missing or wrong. This relay repeats a wrong password.
relay.tls = genuine
for attempt, reason in [(None, "the relay said 530"), ("close sesame", "535")]:
    errors, mails = build("c2", "", 1, attempt)
    assert mails == [] and reason in errors, errors

errors, mails = build("c2", "", 2, password, flags=("--no-tls",))
assert mails == [] and "needs TLS" in errors, errors

_, [(to, recovery)] = build("c2", "", 0, password)
assert to == [ann, bob] and "Size recovery" in recovery["Subject"]

in_the_clear = {verb for verb, is_encrypted in relay.commands if not is_encrypted}
assert in_the_clear <= {"EHLO", "STARTTLS", "QUIT"}, in_the_clear
