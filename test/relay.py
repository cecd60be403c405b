#!/usr/bin/env python3
"""Runs the built program, $PROGRAM, against a small SMTP relay on the loopback address."""
from loopback import Relay, ann, bob, write_config

relay = Relay()
build, refusals = relay.build, relay.refusals
write_config([ann, bob])

# Nothing goes out unencrypted unless that's asked for.
errors, mails = build("c1", ".text 1001\n.text 70 größe<int>()\n", 1, flags=())
assert mails == [] and "TLS" in errors, errors

# An owner who's refused, for now or for good, doesn't make the other get a second copy.
refusals[bob] = "450 try later"
errors, [(to, breach)] = build("c1", "", 1)
assert to == [ann] and f"not sent to {bob}: the relay said 450 try later" in errors, errors
assert breach["Subject"] == "[main] Size breach: .text is 1 byte over budget"
assert breach.get_content().startswith(".text is 1 byte over its budget.")
assert "70  größe<int>()" in breach.get_content()

refusals[bob] = "550 no such user"
errors, [(to, recovery)] = build("c2", ".text 900\n", 1)
assert to == [ann] and "Size recovery" in recovery["Subject"]
assert f"rejected for {bob}: the relay said 550 no such user" in errors, errors

refusals.clear()
_, mails = build("c2", "", 0)
assert [(to, mail["Message-ID"]) for to, mail in mails] == [
    ([bob], breach["Message-ID"]),
    ([bob], recovery["Message-ID"]),
]

# A mail that wasn't confirmed is sent again under the same id.
relay.hangs_up = True
errors, [(_, first)] = build("c3", ".text 2000\n", 1)
assert f"not confirmed for {ann}" in errors, errors
relay.hangs_up = False
_, [(to, second)] = build("c4", ".text 2001\n", 0)
assert to == [ann, bob] and second["Message-ID"] == first["Message-ID"] != breach["Message-ID"]

# Two spellings of one address get one copy, and the owner after them isn't given their answer.
write_config([ann, "ann@FW.test", bob])
refusals[bob] = "450 try later"
errors, [(to, _)] = build("c5", ".text 900\n", 1)
assert to == [ann] and errors.count("not sent to") == 1 and f"not sent to {bob}" in errors, errors
refusals.clear()
_, [(to, _)] = build("c5", "", 0)
assert to == [bob]
