"""A mail relay on this machine, for the scripts that run the built server."""
import email
import email.policy
import socketserver
import threading
import time


def wait_until(find, seconds=30, what="the relay"):
    """Returns the first result of find() that's true."""
    deadline = time.monotonic() + seconds
    while not (found := find()):
        assert time.monotonic() < deadline, f"waited in vain for {what}"
        time.sleep(0.05)
    return found


class Conversation(socketserver.StreamRequestHandler):
    def handle(self):
        relay = self.server
        with relay.lock:
            relay.begun += 1
        relay.may_greet.wait()
        try:
            self.converse()
        except ConnectionError:
            pass  # The sender has broken off, so any mail is discarded.
        with relay.lock:
            relay.ended += 1

    def converse(self):
        self.wfile.write(b"220 relay\r\n")
        for command in self.rfile:
            if command.startswith(b"QUIT"):
                return self.wfile.write(b"221 bye\r\n")
            if command.startswith(b"DATA"):
                self.wfile.write(b"354 go on\r\n")
                self.take_mail()
            self.wfile.write(b"250 ok\r\n")

    def take_mail(self):
        lines = []
        for line in self.rfile:
            if line == b".\r\n":
                return self.server.mails.append(b"".join(lines))
            lines.append(line.removeprefix(b"."))
        raise ConnectionError


class Relay(socketserver.ThreadingTCPServer):
    """`begun` and `ended` count connections, which hang while `may_greet` is clear."""

    daemon_threads = True
    request_queue_size = 64

    def __init__(self):
        super().__init__(("127.0.0.1", 0), Conversation)
        self.lock, self.may_greet = threading.Lock(), threading.Event()
        self.mails, self.begun, self.ended = [], 0, 0
        self.may_greet.set()
        threading.Thread(target=self.serve_forever, daemon=True).start()

    def forget(self):
        wait_until(lambda: self.begun == self.ended)
        self.mails, self.begun, self.ended = [], 0, 0

    def mail(self, at):
        return email.message_from_bytes(self.mails[at], policy=email.policy.default)

    def take_text(self):
        """Waits for a mail, and returns its recipient and its text. The relay is left empty."""
        wait_until(lambda: self.mails)
        mail = self.mail(0)
        self.forget()
        return mail["to"], mail.get_content()

    def headings(self):
        return [(mail["to"], mail["subject"]) for mail in map(self.mail, range(len(self.mails)))]
