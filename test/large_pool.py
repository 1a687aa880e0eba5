"""Runs the built server with 64 leaves and 64 limits, for the scripts that time it."""
import contextlib, http.client, json, os, subprocess, tempfile

PASSWORD = "a long password"
EVERY_BIT = 0xFFFFFFFF


def long_name(kind, number):
    """Names that differ only at the end take longest to compare."""
    return kind + str(number).rjust(64 - len(kind), "0")


def short_name(kind, number):
    return f"{kind}{number}"


class Pool:
    def __init__(self, port, name):
        self.port, self.name, self.keys, self.session = port, name, {}, None
        self.leaves = [name("leaf", n) for n in range(64)]
        self.limits = [name("limit", n) for n in range(64)]
        self.bits = [f"{leaf}:{bit}" for leaf in self.leaves for bit in range(32)]
        self.connection = self.connect()

    def connect(self):
        return http.client.HTTPConnection("127.0.0.1", self.port, timeout=120)

    def send(self, connection, method, path, body=None, token=None):
        headers = {"content-type": "application/json"}
        if token or self.session:
            headers["authorization"] = f"Bearer {token or self.session}"
        connection.request(method, path, None if body is None else json.dumps(body), headers)
        reply = connection.getresponse()
        return reply.status, reply.read()

    def call(self, method, path, body=None, token=None, status=None):
        got, text = self.send(self.connection, method, path, body, token)
        assert got == status if status else got < 300, (method, path, got, text[:300])
        return text

    def catalog(self, is_chained):
        """In the chain each bit requires the one before, and it's listed from last to first."""
        links = reversed(range(1_000)) if is_chained else []
        return {
            "leaves": {leaf: {} for leaf in self.leaves},
            "limits": {limit: {} for limit in self.limits},
            "dependencies": [{"feature": self.bits[n + 1], "requires": self.bits[n]} for n in links],
        }

    def each_limit(self, value):
        return {limit: value for limit in self.limits}

    def report(self, first=EVERY_BIT, last=EVERY_BIT, limit=100):
        masks = [first] + [EVERY_BIT] * 62 + [last]
        return {"leaves": dict(zip(self.leaves, map(hex, masks))), "limits": self.each_limit(limit)}

    def add_candidate(self, report):
        host = self.name("host", len(self.keys))
        self.call("POST", "/hosts", {"name": host})
        self.keys[host] = json.loads(self.call("POST", f"/hosts/{host}/key"))["key"]
        self.call("PUT", "/agent/report", report, self.keys[host])
        return host

    def admit(self, host):
        self.call("POST", f"/hosts/{host}/admit")


@contextlib.contextmanager
def serving(port, name=long_name, is_chained=False):
    with tempfile.TemporaryDirectory() as data:
        settings = {"PORT": str(port), "DATA": data, "ADMIN_NAME": "ann", "ADMIN_PASSWORD": PASSWORD}
        server = subprocess.Popen(
            [os.environ["PROGRAM"]], env=settings, stdout=subprocess.PIPE, stderr=subprocess.DEVNULL
        )
        try:
            assert server.stdout.readline(), "the server didn't start"
            pool = Pool(port, name)
            login = pool.call("POST", "/login", {"name": "ann", "password": PASSWORD})
            pool.session = json.loads(login)["token"]
            pool.call("PUT", "/catalog", pool.catalog(is_chained))
            yield pool
        finally:
            server.kill()
            server.wait()
