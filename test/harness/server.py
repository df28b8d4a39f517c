"""Runs the built server, on a new store or on one that an older release saved."""
import os
import re
import socket
import subprocess
import tarfile
import tempfile
from contextlib import contextmanager
from pathlib import Path

from .person import Person
from .relay import wait_until

OLD_STORES = Path(__file__).resolve().parent.parent / "data"
PASSWORD = "a-password"


@contextmanager
def store(copy_of=None):
    """Gives a folder for `serving`. `copy_of` names one of the stores in test/data."""
    with tempfile.TemporaryDirectory() as folder:
        if copy_of:
            Path(folder, "data").mkdir(mode=0o700)
            with tarfile.open(OLD_STORES / f"{copy_of}.tar.gz") as saved:
                saved.extractall(Path(folder, "data"))
        yield Path(folder)


@contextmanager
def serving(folder, relay=None, program=None):
    """With no relay, the server prints its mail. `stet test` sets PROGRAM and PORT."""
    server = Server(int(os.environ.get("PORT") or free_port()), folder, relay)
    with server.log.open("w") as output:
        process = subprocess.Popen(
            [program or os.environ["PROGRAM"]], env=os.environ | server.settings(), stdout=output, stderr=output
        )
    try:
        server.wait_for_log("ready")
        yield server
    finally:
        process.terminate()
        process.wait()


def free_port():
    with socket.create_server(("127.0.0.1", 0)) as free:
        return free.getsockname()[1]


class Server:
    def __init__(self, port, folder, relay):
        self.port, self.relay = port, relay
        self.data, self.log = folder / "data", folder / "log"

    def settings(self):
        settings = {"PORT": str(self.port), "DATA": str(self.data), "SMTP": "log"}
        if self.data.exists():
            settings["DATA_THERE"] = "1"
        if self.relay:
            settings["SMTP"] = f"127.0.0.1:{self.relay.server_address[1]}"
            settings["MAIL_FROM"] = "app@example.com"
            settings["SITE_URL"] = f"http://127.0.0.1:{self.port}"
        return settings

    def wait_for_log(self, pattern):
        return wait_until(lambda: re.search(pattern, self.log.read_text()), what=f"{pattern} in the server's log")

    def visitor(self):
        return Person(self.port)

    def sign_in(self, address, password=PASSWORD):
        person = self.visitor()
        person.call("account/sign_in", email=address, password=password)
        return person

    def join(self, name):
        """Makes the account name@example.com, with the code that's mailed to it."""
        person = self.visitor()
        account = {"name": name, "email": f"{name}@example.com", "password": PASSWORD}
        person.call("account/join", code=None, **account)
        if self.relay:
            code = self.relay.take_text()[1].split()[0]
        else:
            code = self.wait_for_log(rf'to "{name}@.*\n.*mail: +(\S+)')[1]
        person.call("account/join", code=code, **account)
        return person
