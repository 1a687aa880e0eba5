"""Runs the built server and calls it, for every script in test/ and slow/."""
import contextlib, http.client, json, os, subprocess, tempfile

PORT = int(os.environ.get("PORT", 18080))
PASSWORD = "a long password"
EVERY_BIT = 0xFFFFFFFF


def long_name(kind, number):
    """Names that differ only at the end take longest to compare."""
    return kind + str(number).rjust(64 - len(kind), "0")


def short_name(kind, number):
    return f"{kind}{number}"


def chain_of(features):
    """Each of 1,000 features requires the one before, and they're listed from last to first."""
    return [{"feature": features[n + 1], "requires": features[n]} for n in reversed(range(1_000))]


class Pool:
    """A server, an operator's session with it, and the agents' keys by host."""

    def __init__(self, port, data, name, limits):
        self.port, self.data, self.name = port, data, name
        self.server, self.session, self.keys = None, None, {}
        self.leaves = [name("leaf", n) for n in range(64)]
        self.limits = [name("limit", n) for n in range(limits)]
        self.bits = [f"{leaf}:{bit}" for leaf in self.leaves for bit in range(32)]
        self.features = [name("feature", n) for n in range(len(self.bits))]

    def start(self):
        settings = {
            "PORT": str(self.port),
            "DATA": self.data,
            "ADMIN_NAME": "ann",
            "ADMIN_PASSWORD": PASSWORD,
            "AGENT_HOSTS": "127.0.0.1",
        }
        self.server = subprocess.Popen(
            [os.environ["PROGRAM"]], env=settings, stdout=subprocess.PIPE, stderr=subprocess.DEVNULL
        )
        assert self.server.stdout.readline(), "the server didn't start"
        self.connection = self.connect()

    def kill(self):
        if self.server:
            self.server.kill()
            self.server.wait()

    def connect(self):
        return http.client.HTTPConnection("127.0.0.1", self.port, timeout=120)

    def send(self, connection, method, path, body=None, token=None):
        headers = {"content-type": "application/json"}
        if token or self.session:
            headers["authorization"] = f"Bearer {token or self.session}"
        connection.request(method, path, None if body is None else json.dumps(body), headers)
        reply = connection.getresponse()
        return reply.status, reply.read()

    def send_alone(self, *request):
        """Sends a request on a connection of its own, so that any thread can."""
        with contextlib.closing(self.connect()) as connection:
            return self.send(connection, *request)

    def call(self, method, path, body=None, token=None, status=200):
        got, text = self.send(self.connection, method, path, body, token)
        assert got == status, (method, path, got, text[:300])
        return text

    def call_json(self, *request, **options):
        return json.loads(self.call(*request, **options))

    def create(self, path, body=None):
        return self.call("POST", path, body, status=201)

    def catalog(self, is_chained=False):
        return {
            "leaves": {leaf: {} for leaf in self.leaves},
            "limits": {limit: {} for limit in self.limits},
            "dependencies": chain_of(self.bits) if is_chained else [],
        }

    def largest_catalog(self):
        """This has the chain, and gives each bit its name in `features`."""
        leaves = {
            leaf: {"features": {self.features[at * 32 + bit]: bit for bit in range(32)}}
            for at, leaf in enumerate(self.leaves)
        }
        return self.catalog() | {"leaves": leaves, "dependencies": chain_of(self.features)}

    def each_limit(self, value):
        return {limit: value for limit in self.limits}

    def report(self, first=None, last=None, others=EVERY_BIT, limit=100):
        """`others` is the mask of every leaf that isn't given its own by `first` or `last`."""
        masks = [others if mask is None else mask for mask in [first] + [None] * 62 + [last]]
        return {"leaves": dict(zip(self.leaves, map(hex, masks))), "limits": self.each_limit(limit)}

    def add_candidate(self, report):
        host = self.name("host", len(self.keys))
        self.create("/hosts", {"name": host})
        self.keys[host] = json.loads(self.create(f"/hosts/{host}/key"))["key"]
        self.call("PUT", "/agent/report", report, self.keys[host])
        return host

    def admit(self, host):
        self.call("POST", f"/hosts/{host}/admit")


@contextlib.contextmanager
def serving(port=PORT, name=long_name, limits=64, is_chained=False):
    """Yields a pool with no hosts, whose catalog has 64 leaves and this many limits."""
    with tempfile.TemporaryDirectory() as data:
        pool = Pool(port, data, name, limits)
        try:
            pool.start()
            pool.session = pool.call_json("POST", "/login", {"name": "ann", "password": PASSWORD})["token"]
            pool.call("PUT", "/catalog", pool.catalog(is_chained))
            yield pool
        finally:
            pool.kill()
