#!/usr/bin/env python3
"""Fills the built server to every limit at once, and times each route there.

Run it with the program's path in PROGRAM. It takes a few minutes.
"""
import collections, contextlib, json, os, sys, time
from concurrent.futures import ThreadPoolExecutor

sys.path.append(os.path.join(os.path.dirname(__file__), "..", "test"))
from harness import serving

HOSTS, GUESTS, MODELS = 1_000, 20_000, 100


@contextlib.contextmanager
def timing(label):
    began = time.monotonic()
    yield
    print(f"{label:32} {time.monotonic() - began:6.2f} s", flush=True)


def timed(label, pool, *request, **options):
    """Makes a call as `Pool.call` does, and prints its time and the size of its reply."""
    began = time.monotonic()
    text = pool.call(*request, **options)
    print(f"{label:32} {time.monotonic() - began:6.2f} s {len(text):12,} bytes", flush=True)
    return json.loads(text) if text.startswith(b"{") else text


def fill(pool):
    pool.call("PUT", "/catalog", pool.largest_catalog())
    hosts = [pool.add_candidate(pool.report()) for _ in range(HOSTS)]
    pool.admit(hosts[0])

    # A bit in every leaf takes as much room as all of them, and less time to send.
    used = {"features": pool.bits[31::32], "limits": pool.each_limit(50)}
    with timing(f"start {GUESTS - 1:,} guests"):
        for n in range(GUESTS - 1):
            pool.create("/guests", used | {"name": pool.name("guest", n)})

    with timing(f"admit {HOSTS - 3:,} hosts"):
        for host in hosts[1:-2]:
            pool.admit(host)


def report_all_at_once(pool, keys, report, expected=200):
    def send(key):
        status, _ = pool.send_alone("PUT", "/agent/report", report, key)
        return status

    with timing(f"{len(keys):,} reports get {expected}"), ThreadPoolExecutor(len(keys)) as agents:
        statuses = collections.Counter(agents.map(send, keys))
    assert statuses == {expected: len(keys)}, statuses


def time_models(pool):
    for n in range(MODELS - 1):
        name = pool.name("model", n)
        pool.create("/models", {"name": name, "features": pool.features, "limits": pool.each_limit(50)})
        pool.call("PATCH", f"/models/{name}", {"held": True})

    timed("copy the baseline", pool, "POST", "/models", {"name": "last", "from_baseline": True}, status=201)
    timed("one model too many", pool, "POST", "/models", {"name": "extra", "features": []}, status=409)
    timed("start on a model", pool, "POST", "/guests", {"name": "last", "model": "last"}, status=201)
    timed("refuse to delete a model", pool, "DELETE", "/models/last", status=409)
    pool.call("DELETE", "/guests/last", status=204)
    timed("delete a model", pool, "DELETE", "/models/last", status=204)

    # This one has only the end of the chain, so the whole of it has to be followed.
    model = {"name": "last", "features": [pool.features[1_000]], "limits": pool.each_limit(50)}
    pool.create("/models", model)
    timed("hold a model", pool, "PATCH", "/models/last", {"held": True})
    for path in ["/models", "/models/last", f"/models/{name}"]:
        timed(f"GET {path[:20]}", pool, "GET", path)


def time_maintenance(pool, host, key, weak):
    path = f"/hosts/{host}/maintenance"
    timed("take a host out", pool, "POST", path)
    receipt = timed("report during maintenance", pool, "PUT", "/agent/report", weak, key)
    assert receipt["status"] == "maintenance"
    shown = timed("refuse to put a host back", pool, "DELETE", path, status=409)["comparison"]
    assert len(shown["stranded_guests"]) == GUESTS and len(shown["stranded_models"]) == MODELS

    pool.call("PUT", "/agent/report", pool.report(), key)
    assert timed("put a host back", pool, "DELETE", path)["status"] == "admitted"


def time_routes(pool, hosts, keys):
    report_all_at_once(pool, keys, pool.report(limit=101))

    guest = {"name": "last", "features": pool.features, "limits": pool.each_limit(50)}
    timed("start a guest", pool, "POST", "/guests", guest, status=201)
    timed("one guest too many", pool, "POST", "/guests", guest | {"name": "extra"}, status=409)
    timed("one host too many", pool, "POST", "/hosts", {"name": "extra"}, status=409)
    timed("admit a host", pool, "POST", f"/hosts/{hosts[-2]}/admit")
    for path in ["/catalog", "/baseline", "/hosts", "/guests?limit=200"]:
        timed(f"GET {path}", pool, "GET", path)

    # Losing the first feature brings the whole chain down, and every guest loses every limit too.
    weak = pool.report(first=0xFFFFFFFE, others=0x7FFFFFFF, limit=49)
    timed("a candidate reports", pool, "PUT", "/agent/report", weak, keys[-1])
    shown = timed("compare", pool, "GET", f"/hosts/{hosts[-1]}/comparison")
    assert len(shown["stranded_guests"]) == GUESTS and len(shown["stranded_models"]) == MODELS
    assert all(guest["lost_limits"] == pool.limits for guest in shown["stranded_guests"])
    sheet = timed("download the sheet", pool, "GET", f"/hosts/{hosts[-1]}/comparison.csv")
    assert sheet.count(b"stranded") == GUESTS + MODELS
    timed("refuse a host", pool, "POST", f"/hosts/{hosts[-1]}/admit", status=409)
    time_maintenance(pool, hosts[2], keys[2], weak)

    lower = pool.report(limit=99)
    timed("an admitted host reports", pool, "PUT", "/agent/report", lower, keys[1])
    report_all_at_once(pool, keys[:-1], pool.report(limit=98))
    receipt = timed("suspend a host", pool, "PUT", "/agent/report", weak, keys[1])
    assert receipt["status"] == "suspended"
    capped = pool.largest_catalog() | {"limits": {limit: {"max": 100} for limit in pool.limits}}
    timed("change the catalog", pool, "PUT", "/catalog", capped)
    timed("refuse a catalog", pool, "PUT", "/catalog", {"leaves": {}}, status=409)
    timed("remove a host", pool, "DELETE", f"/hosts/{hosts[0]}", status=204)
    timed("stop a guest", pool, "DELETE", "/guests/last", status=204)


# The catalog's limits have a max of 100 by now, so each of these reports is rejected.
def time_rejections(pool, hosts, keys):
    def count_admitted():
        listed = timed("GET /hosts", pool, "GET", "/hosts")["hosts"]
        assert all(host["rejected"] for host in listed)
        return sum(host["status"] == "admitted" for host in listed)

    report_all_at_once(pool, keys, pool.report(limit=101), 422)
    assert count_admitted() == HOSTS - 3
    refusal = timed("refuse an outdated host", pool, "POST", f"/hosts/{hosts[-1]}/admit", status=409)
    assert refusal["error"] == "report_outdated"

    crowded = {"leaves": {f"{n:x}": "0x1" for n in range(69_000)}}
    timed("reject a report of 1 MiB", pool, "PUT", "/agent/report", crowded, keys[2], status=422)
    report_all_at_once(pool, keys, pool.report(others=0x7FFFFFFF, limit=101), 422)
    assert count_admitted() == 0

    refusal = timed("refuse an empty pool's catalog", pool, "PUT", "/catalog", {"leaves": {}}, status=409)
    assert len(refusal["guests"]) == GUESTS - 1
    timed("change an empty pool's catalog", pool, "PUT", "/catalog", pool.largest_catalog())


with serving() as pool:
    fill(pool)
    hosts, keys = list(pool.keys), list(pool.keys.values())
    time_models(pool)
    time_routes(pool, hosts, keys)
    baseline = pool.call("GET", "/baseline")
    print(*[line for line in open(f"/proc/{pool.server.pid}/status") if "VmHWM" in line], end="")

    pool.kill()
    with timing("restart"):
        pool.start()
    assert pool.call("GET", "/baseline") == baseline
    time_rejections(pool, hosts[1:], keys[1:])
