#!/usr/bin/env python3
"""Has a host try to join the built server's pool, with real sockets and files.

It uses the largest catalog, report and guest. slow/full_pool.py also has the most hosts and guests.
"""
import csv, http.client, http.server, io, json, os, subprocess, threading

PORT = int(os.environ["PORT"])
PASSWORD = "a long password"

leaves = [f"leaf{n}-".ljust(64, "x") for n in range(64)]
limits = [f"limit{n}-".ljust(64, "x") for n in range(64)]
features = [f"feature{n}-".ljust(64, "x") for n in range(64 * 32)]

# The first 1,001 features are one chain, listed in the order that takes longest to remove.
catalog = {
    "leaves": {
        leaf: {"features": {features[at * 32 + bit]: bit for bit in range(32)}}
        for at, leaf in enumerate(leaves)
    },
    "limits": {limit: {} for limit in limits},
    "dependencies": [
        {"feature": features[n + 1], "requires": features[n]} for n in reversed(range(1_000))
    ],
}


def report(first_mask, limit):
    masks = {leaf: "0xffffffff" for leaf in leaves} | {leaves[0]: first_mask}
    return {"leaves": masks, "limits": {name: limit for name in limits}}


class OldAgent(http.server.BaseHTTPRequestHandler):
    def do_GET(self):
        self.send_response(200)
        self.end_headers()
        self.wfile.write(json.dumps(report("0xfffffffe", 7)).encode())


def call(method, path, body=None, status=200, token=None):
    headers = {"content-type": "application/json"}
    if token or session:
        headers["authorization"] = f"Bearer {token or session}"
    connection = http.client.HTTPConnection("127.0.0.1", PORT, timeout=60)
    connection.request(method, path, None if body is None else json.dumps(body), headers)
    reply = connection.getresponse()
    text = reply.read().decode("utf-8-sig")
    assert reply.status == status, (method, path, reply.status, text[:300])
    return json.loads(text) if text.startswith("{") else text


def start():
    settings = {"ADMIN_NAME": "ann", "ADMIN_PASSWORD": PASSWORD, "AGENT_HOSTS": "127.0.0.1"}
    server = subprocess.Popen([os.environ["PROGRAM"]], env=os.environ | settings, stdout=subprocess.PIPE)
    assert server.stdout.readline(), "the server didn't start"
    return server


agent = http.server.HTTPServer(("127.0.0.1", 0), OldAgent)
threading.Thread(target=agent.serve_forever, daemon=True).start()
session = None
server = start()
try:
    session = call("POST", "/login", {"name": "ann", "password": PASSWORD})["token"]
    call("PUT", "/catalog", catalog)
    call("PUT", "/catalog", catalog | {"leaves": catalog["leaves"] | {"extra": {}}}, 400)

    call("POST", "/hosts", {"name": "new"}, 201)
    key = call("POST", "/hosts/new/key", status=201)["key"]
    call("PUT", "/agent/report", report("0xffffffff", 13), token=key)
    call("POST", "/hosts/new/admit")
    call("POST", "/guests", {"name": "web", "features": features}, 201)

    agent_url = f"http://127.0.0.1:{agent.server_port}/cpu"
    call("POST", "/hosts", {"name": "old", "agent_url": agent_url}, 201)
    call("POST", "/hosts/old/collect")

    server.kill()
    server.wait()
    server = start()

    comparison = call("POST", "/hosts/old/admit", status=409)["comparison"]
    assert comparison["lost_features"] == features[:1_001]
    assert comparison["stranded_guests"][0]["lost_count"] == 1_001
    rows = csv.DictReader(io.StringIO(call("GET", "/hosts/old/comparison.csv")))
    assert [row["name"] for row in rows if row["change"] == "lost"] == features[:1_001]

    call("DELETE", "/guests/web", status=204)
    call("POST", "/hosts/old/admit")
    baseline = call("GET", "/baseline")
    assert baseline["features"] == features[1_001:]
    assert baseline["limits"] == {name: 7 for name in limits}

    server.terminate()
    assert server.wait(30) == 0, "the server didn't stop cleanly"
finally:
    server.kill()
