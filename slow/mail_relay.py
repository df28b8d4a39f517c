"""A mail relay on this machine, for the scripts that run the built server."""
import email
import email.policy
import os
import socketserver
import subprocess
import threading
import time
from contextlib import contextmanager
from pathlib import Path

from floods import Person, wait_for


def wait_until(is_true, seconds=30):
    deadline = time.monotonic() + seconds
    while not is_true():
        assert time.monotonic() < deadline, "waited in vain"
        time.sleep(0.05)


class Conversation(socketserver.StreamRequestHandler):
    def handle(self):
        relay = self.server
        with relay.lock:
            relay.begun += 1
        relay.may_greet.wait()
        try:
            self.converse()
        except ConnectionError:
            pass  # The sender has broken off, so any mail is discarded.
        with relay.lock:
            relay.ended += 1

    def converse(self):
        self.wfile.write(b"220 relay\r\n")
        for command in self.rfile:
            if command.startswith(b"QUIT"):
                return self.wfile.write(b"221 bye\r\n")
            if command.startswith(b"DATA"):
                self.wfile.write(b"354 go on\r\n")
                self.take_mail()
            self.wfile.write(b"250 ok\r\n")

    def take_mail(self):
        lines = []
        for line in self.rfile:
            if line == b".\r\n":
                return self.server.mails.append(b"".join(lines))
            lines.append(line.removeprefix(b"."))
        raise ConnectionError


class Relay(socketserver.ThreadingTCPServer):
    """`begun` and `ended` count connections, which hang while `may_greet` is clear."""

    daemon_threads = True
    request_queue_size = 64

    def __init__(self):
        super().__init__(("127.0.0.1", 0), Conversation)
        self.lock, self.may_greet = threading.Lock(), threading.Event()
        self.mails, self.begun, self.ended = [], 0, 0
        self.may_greet.set()
        threading.Thread(target=self.serve_forever, daemon=True).start()

    def forget(self):
        wait_until(lambda: self.begun == self.ended)
        self.mails, self.begun, self.ended = [], 0, 0

    def mail(self, at):
        return email.message_from_bytes(self.mails[at], policy=email.policy.default)

    def headings(self):
        return [(mail["to"], mail["subject"]) for mail in map(self.mail, range(len(self.mails)))]

    def join(self, port, name):
        """Makes an account, with the code that's mailed here."""
        self.forget()
        person = Person(port)
        account = {"name": name, "email": f"{name}@example.com", "password": "a-password"}
        person.call("account/join", code=None, **account)
        wait_until(lambda: self.mails)
        person.call("account/join", code=self.mail(0).get_content().split()[0], **account)
        return person


@contextmanager
def serving(program, port, folder, relay):
    """Runs the server on the store in folder/data."""
    log = Path(folder, "log")
    settings = {
        "PORT": str(port),
        "DATA": f"{folder}/data",
        "SMTP": f"127.0.0.1:{relay.server_address[1]}",
        "MAIL_FROM": "app@example.com",
        "SITE_URL": f"http://127.0.0.1:{port}",
    }
    with log.open("w") as output:
        server = subprocess.Popen([program], env=os.environ | settings, stdout=output, stderr=output)
    try:
        wait_for(log, "ready")
        yield server
    finally:
        server.terminate()
        server.wait()
