"""Someone who calls the server's exports as the page would."""
import http.client
import json
from concurrent.futures import ThreadPoolExecutor

CONNECTIONS = 16


class Person:
    def __init__(self, port, cookie=""):
        self.port, self.cookie = port, cookie
        self.connection = http.client.HTTPConnection("127.0.0.1", port, timeout=60)

    def reconnected(self):
        """Gives the same person on a new connection, since the server closes an idle one."""
        return Person(self.port, self.cookie)

    def post(self, export, **arguments):
        headers = {
            "content-type": "application/json",
            "cookie": self.cookie,
            "origin": f"http://127.0.0.1:{self.port}",
        }
        body = json.dumps(arguments, ensure_ascii=False).encode()
        self.connection.request("POST", f"/_calls/{export}", body, headers)
        reply = self.connection.getresponse()
        cookies = [cookie.split(";")[0] for cookie in reply.headers.get_all("set-cookie", [])]
        self.cookie = "; ".join(cookies) or self.cookie
        return reply.status, reply.read()

    def call(self, export, **arguments):
        status, body = self.post(export, **arguments)
        assert status == 200, (export, status, body)
        return json.loads(body)

    def pile_up(self, step, times):
        """Calls step(person, lane) that many times, with a lane for each connection."""

        def run(lane):
            person = self.reconnected()
            for _ in range(times // CONNECTIONS):
                step(person, lane)

        with ThreadPoolExecutor(CONNECTIONS) as pool:
            list(pool.map(run, range(CONNECTIONS)))
