#!/usr/bin/env python3
"""Fills the built server to every limit at once, and times each route there.

Run it with the program's path in PROGRAM. It takes a few minutes.
"""
import collections, http.client, json, os, subprocess, tempfile, time
from concurrent.futures import ThreadPoolExecutor

HOSTS, GUESTS, MODELS, LEAVES, LIMITS, DEPENDENCIES = 1_000, 20_000, 100, 64, 64, 1_000
PORT = int(os.environ.get("PORT", 18080))
PASSWORD = "a long password"


def long_name(kind, number):
    return f"{kind}{number}-".ljust(64, "x")


leaves = [long_name("leaf", n) for n in range(LEAVES)]
limits = [long_name("limit", n) for n in range(LIMITS)]
features = [long_name("feature", n) for n in range(LEAVES * 32)]

# The dependencies are one chain, listed in the order that takes longest to remove.
catalog = {
    "leaves": {
        leaf: {"features": {features[at * 32 + bit]: bit for bit in range(32)}}
        for at, leaf in enumerate(leaves)
    },
    "limits": {limit: {} for limit in limits},
    "dependencies": [
        {"feature": features[n + 1], "requires": features[n]}
        for n in reversed(range(DEPENDENCIES))
    ],
}
used_limits = {limit: 50 for limit in limits}


def report(first_mask, other_masks, limit=100):
    masks = {leaf: other_masks for leaf in leaves} | {leaves[0]: first_mask}
    return {"leaves": masks, "limits": {name: limit for name in limits}}


def call(method, path, body=None, status=200, token=None, label=None):
    headers = {"content-type": "application/json", "authorization": f"Bearer {token or session}"}
    sent = None if body is None else json.dumps(body)
    began = time.monotonic()
    connection.request(method, path, sent, headers)
    reply = connection.getresponse()
    text = reply.read()
    if label:
        print(f"{label:32} {time.monotonic() - began:6.2f} s {len(text):12,} bytes", flush=True)
    assert reply.status == status, (method, path, reply.status, text[:300])
    return json.loads(text) if text.startswith(b"{") else text


def add_host(name, sent):
    call("POST", "/hosts", {"name": name}, 201)
    key = call("POST", f"/hosts/{name}/key", {"password": PASSWORD}, 201)["key"]
    call("PUT", "/agent/report", sent, token=key)
    return key


def start(folder):
    global connection
    settings = {"PORT": str(PORT), "DATA": folder, "ADMIN_NAME": "ann", "ADMIN_PASSWORD": PASSWORD}
    began = time.monotonic()
    server = subprocess.Popen(
        [os.environ["PROGRAM"]], env=settings, stdout=subprocess.PIPE, stderr=subprocess.DEVNULL
    )
    assert server.stdout.readline(), "the server didn't start"
    print(f"started in {time.monotonic() - began:.1f} s", flush=True)
    connection = http.client.HTTPConnection("127.0.0.1", PORT, timeout=120)
    return server


def fill():
    call("PUT", "/catalog", catalog)
    hosts = [long_name("host", n) for n in range(HOSTS)]
    keys = [add_host(name, report("0xffffffff", "0xffffffff")) for name in hosts]
    call("POST", f"/hosts/{hosts[0]}/admit")

    # A bit in every leaf takes as much room as all of them, and less time to send.
    used = [f"{leaf}:31" for leaf in leaves]
    began = time.monotonic()
    for n in range(GUESTS - 1):
        guest = {"name": long_name("guest", n), "features": used, "limits": used_limits}
        call("POST", "/guests", guest, 201)
    print(f"started {GUESTS - 1:,} guests in {time.monotonic() - began:.0f} s", flush=True)

    began = time.monotonic()
    for name in hosts[1:-2]:
        call("POST", f"/hosts/{name}/admit")
    print(f"admitted {HOSTS - 3:,} hosts in {time.monotonic() - began:.0f} s", flush=True)
    return hosts, keys


def report_all_at_once(keys, sent, expected=200):
    def send(key):
        own = http.client.HTTPConnection("127.0.0.1", PORT, timeout=120)
        headers = {"content-type": "application/json", "authorization": f"Bearer {key}"}
        own.request("PUT", "/agent/report", json.dumps(sent), headers)
        status = own.getresponse().status
        own.close()
        return status

    began = time.monotonic()
    with ThreadPoolExecutor(len(keys)) as agents:
        statuses = collections.Counter(agents.map(send, keys))
    print(f"{len(keys):,} reports got {expected} in {time.monotonic() - began:.1f} s", flush=True)
    assert statuses == {expected: len(keys)}, statuses


def time_models():
    for n in range(MODELS - 1):
        name = long_name("model", n)
        call("POST", "/models", {"name": name, "features": features, "limits": used_limits}, 201)
        call("PATCH", f"/models/{name}", {"held": True}, label=None if n else "hold a model")

    call("POST", "/models", {"name": "last", "from_baseline": True}, 201, label="copy the baseline")
    call("POST", "/models", {"name": "extra", "features": []}, 409, label="one model too many")
    call("POST", "/guests", {"name": "last", "model": "last"}, 201, label="start on a model")
    call("DELETE", "/models/last", status=409, label="refuse to delete a model")
    call("DELETE", "/guests/last", status=204)
    call("DELETE", "/models/last", status=204, label="delete a model")

    # This one has only the end of the chain, so the whole of it has to be followed.
    model = {"name": "last", "features": [features[DEPENDENCIES]], "limits": used_limits}
    call("POST", "/models", model, 201)
    call("PATCH", "/models/last", {"held": True})
    for path in ["/models", "/models/last", f"/models/{name}"]:
        call("GET", path, label=f"GET {path[:20]}")


def time_maintenance(host, key, weak):
    path = f"/hosts/{host}/maintenance"
    call("POST", path, label="take a host out")
    receipt = call("PUT", "/agent/report", weak, token=key, label="report during maintenance")
    assert receipt["status"] == "maintenance"
    shown = call("DELETE", path, status=409, label="refuse to put a host back")["comparison"]
    assert len(shown["stranded_guests"]) == GUESTS and len(shown["stranded_models"]) == MODELS

    call("PUT", "/agent/report", report("0xffffffff", "0xffffffff"), token=key)
    assert call("DELETE", path, label="put a host back")["status"] == "admitted"


def time_routes(hosts, keys):
    report_all_at_once(keys, report("0xffffffff", "0xffffffff", limit=101))

    guest = {"name": "last", "features": features, "limits": used_limits}
    call("POST", "/guests", guest, 201, label="start a guest")
    call("POST", "/guests", guest | {"name": "extra"}, 409, label="one guest too many")
    call("POST", "/hosts", {"name": "extra"}, 409, label="one host too many")
    call("POST", f"/hosts/{hosts[-2]}/admit", label="admit a host")
    for path in ["/catalog", "/baseline", "/hosts", "/guests?limit=200"]:
        call("GET", path, label=f"GET {path}")

    # Losing the first feature brings the whole chain down, and every guest loses every limit too.
    weak = report("0xfffffffe", "0x7fffffff", limit=49)
    call("PUT", "/agent/report", weak, token=keys[-1], label="a candidate reports")
    shown = call("GET", f"/hosts/{hosts[-1]}/comparison", label="compare")
    assert len(shown["stranded_guests"]) == GUESTS and len(shown["stranded_models"]) == MODELS
    assert all(guest["lost_limits"] == limits for guest in shown["stranded_guests"])
    sheet = call("GET", f"/hosts/{hosts[-1]}/comparison.csv", label="download the sheet")
    assert sheet.count(b"stranded") == GUESTS + MODELS
    call("POST", f"/hosts/{hosts[-1]}/admit", status=409, label="refuse a host")
    time_maintenance(hosts[2], keys[2], weak)

    lower = report("0xffffffff", "0xffffffff", limit=99)
    call("PUT", "/agent/report", lower, token=keys[1], label="an admitted host reports")
    report_all_at_once(keys[:-1], report("0xffffffff", "0xffffffff", limit=98))
    receipt = call("PUT", "/agent/report", weak, token=keys[1], label="suspend a host")
    assert receipt["status"] == "suspended"
    capped = catalog | {"limits": {limit: {"max": 100} for limit in limits}}
    call("PUT", "/catalog", capped, label="change the catalog")
    call("PUT", "/catalog", {"leaves": {}}, 409, label="refuse a catalog")
    call("DELETE", f"/hosts/{hosts[0]}", status=204, label="remove a host")
    call("DELETE", "/guests/last", status=204, label="stop a guest")


# The catalog's limits have a max of 100 by now, so each of these reports is rejected.
def time_rejections(hosts, keys):
    def count_admitted():
        listed = call("GET", "/hosts", label="GET /hosts")["hosts"]
        assert all(host["rejected"] for host in listed)
        return sum(host["status"] == "admitted" for host in listed)

    report_all_at_once(keys, report("0xffffffff", "0xffffffff", limit=101), 422)
    assert count_admitted() == HOSTS - 3
    refusal = call("POST", f"/hosts/{hosts[-1]}/admit", status=409, label="refuse an outdated host")
    assert refusal["error"] == "report_outdated"

    crowded = {"leaves": {f"{n:x}": "0x1" for n in range(69_000)}}
    call("PUT", "/agent/report", crowded, 422, keys[2], label="reject a report of 1 MiB")
    report_all_at_once(keys, report("0xffffffff", "0x7fffffff", limit=101), 422)
    assert count_admitted() == 0

    refusal = call("PUT", "/catalog", {"leaves": {}}, 409, label="refuse an empty pool's catalog")
    assert len(refusal["guests"]) == GUESTS - 1
    call("PUT", "/catalog", catalog, label="change an empty pool's catalog")


with tempfile.TemporaryDirectory() as folder:
    server = start(folder)
    try:
        login = json.dumps({"name": "ann", "password": PASSWORD})
        connection.request("POST", "/login", login, {"content-type": "application/json"})
        session = json.load(connection.getresponse())["token"]
        hosts, keys = fill()
        time_models()
        time_routes(hosts, keys)
        baseline = call("GET", "/baseline")
        print(*[line for line in open(f"/proc/{server.pid}/status") if "VmHWM" in line], end="")

        server.kill()
        server.wait()
        server = start(folder)
        assert call("GET", "/baseline") == baseline
        time_rejections(hosts[1:], keys[1:])
    finally:
        server.kill()
        server.wait()
