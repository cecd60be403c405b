"""A small SMTP relay on the loopback address, and a way to run the built program against it."""
import base64
import email
import email.policy
import json
import os
import socketserver
import ssl
import subprocess
import threading

ann, bob = "ann@fw.test", "bob@fw.test"


class Session(socketserver.StreamRequestHandler):
    def reply(self, text):
        self.connection.sendall(text.encode() + b"\r\n")

    def misbehaves(self, step):
        trigger, reply = self.server.trouble
        if trigger is None or not step.startswith(trigger):
            return False
        if reply:
            self.reply(reply)
        return True

    def handle(self):
        relay, recipients, is_encrypted, is_signed_in = self.server, [], False, False
        relay.connections += 1
        if self.misbehaves("greeting"):
            return
        self.reply("220 ready")
        while line := self.rfile.readline():
            verb = line.split()[0].upper().decode()
            relay.commands.append((verb, is_encrypted))
            if self.misbehaves(line.decode()):
                return
            if verb == "EHLO":
                # A login is offered even without TLS, to tempt the program.
                offers_tls = relay.tls and not is_encrypted
                self.reply("250-hello\r\n" + ("250-STARTTLS\r\n" if offers_tls else "") + "250 AUTH PLAIN")
            elif verb == "STARTTLS":
                self.reply("220 go on")
                try:
                    self.connection = relay.tls.wrap_socket(self.connection, server_side=True)
                except OSError:
                    return
                self.rfile, is_encrypted = self.connection.makefile("rb"), True
            elif verb == "AUTH":
                _, user, password = base64.b64decode(line.split()[2]).decode().split("\0")
                is_signed_in = (user, password) == relay.login
                self.reply("235 welcome" if is_signed_in else f"535 {password} is wrong")
            elif verb == "MAIL" and relay.login and not is_signed_in:
                self.reply("530 sign in first")
            elif verb == "RCPT":
                address = line.decode().split("<")[1].split(">")[0]
                self.reply(relay.refusals.get(address, "250 ok"))
                if address not in relay.refusals:
                    recipients.append(address)
            elif verb == "DATA":
                self.reply("354 go on")
                text = b"".join(part.removeprefix(b".") for part in iter(self.rfile.readline, b".\r\n"))
                relay.received.append((recipients, email.message_from_bytes(text, policy=email.policy.default)))
                if relay.hangs_up:
                    return
                self.reply("250 queued")
            elif verb == "QUIT":
                return
            else:
                self.reply("250 ok")

    def finish(self):
        super().finish()
        self.connection.close()


class Relay(socketserver.TCPServer):
    def __init__(self):
        super().__init__(("127.0.0.1", 0), Session)
        self.refusals = {}  # The reply to RCPT for each address that's refused.
        self.hangs_up = False  # Whether it takes a mail and then doesn't confirm it.
        self.tls = None  # The ssl.SSLContext for STARTTLS, if it offers that.
        self.login = None  # The user and password, if it needs a login.
        # "greeting" or the start of a command at which it hangs up, and any reply that it gives first.
        self.trouble = (None, None)
        self.connections = 0
        self.received = []
        self.commands = []  # Each verb that it got, and whether that was encrypted.
        threading.Thread(target=self.serve_forever, daemon=True).start()

    def build(self, commit, sizes, exit_code, flags=("--no-tls",), **settings):
        """Returns the run's standard error, and the mails that the relay got during it."""
        self.received.clear()
        run = subprocess.run(
            [os.environ["PROGRAM"], "--config", "budgets.json", "--state", "state", "--branch", "main",
             "--commit", commit, *flags],
            env={"SMTP": f"127.0.0.1:{self.server_address[1]}", **settings},
            input=sizes, capture_output=True, encoding="utf-8", timeout=60,
        )
        assert run.returncode == exit_code, run
        return run.stderr, list(self.received)


def write_config(owners):
    with open("budgets.json", "w") as file:
        text_section = {"budget": 1000, "margin": 100, "owners": owners}
        json.dump({"sender": "ci@fw.test", "sections": {".text": text_section}}, file)


def make_certificate(name, *options):
    subprocess.run(
        ["openssl", "req", "-x509", "-newkey", "ec", "-pkeyopt", "ec_paramgen_curve:P-256", "-nodes",
         "-days", "2", "-subj", f"/CN={name}", "-keyout", f"{name}.key", "-out", f"{name}.pem", *options],
        check=True, capture_output=True,
    )


def server_context(name, authority, host):
    make_certificate(
        name, "-CA", f"{authority}.pem", "-CAkey", f"{authority}.key",
        "-addext", "basicConstraints=CA:FALSE", "-addext", f"subjectAltName={host}",
    )
    context = ssl.SSLContext(ssl.PROTOCOL_TLS_SERVER)
    context.load_cert_chain(f"{name}.pem", f"{name}.key")
    return context
