#!/usr/bin/env python3
"""Checks that every write costs about as much in a large pool as in a small one.

Changes are saved one at a time, and any of these may be sent for every host or guest at once. So if
one went through all the hosts or the guests, or through the dependencies again and again, most
callers would time out. The hosts and guests are drawn, so that no two are alike.
"""
import collections, random, statistics, time
from harness import PORT, serving

ROUNDS = 15
MAX_RATIO = 5


def fill(pool, hosts, guests):
    """Every host's limits are at least 20,000, and no guest's is. Only zz has the last bit but one."""
    drawn = random.Random(1)

    def draw_limits(least):
        return {limit: least + drawn.randrange(10_000) for limit in pool.limits}

    def draw_guest(name):
        return {"name": name, "features": drawn.sample(pool.bits[:-32], 64), "limits": draw_limits(0)}

    for _ in range(hosts):
        pool.add_candidate(pool.report(last=drawn.getrandbits(30) | 3 << 30) | {"limits": draw_limits(20_000)})
    first, *others = pool.keys
    pool.admit(first)
    for n in range(guests):
        pool.create("/guests", draw_guest(pool.name("g", n)))
    pool.create("/guests", {"name": "zz", "features": [pool.bits[0], pool.bits[-2]]})
    for host in others:
        pool.admit(host)


def writes(pool, is_chained):
    """Yields a label, a status and a request for each write, and leaves the pool as it was."""
    host, key = list(pool.keys.items())[-1]
    path = f"/hosts/{host}"

    def reporting(**changes):
        return "PUT", "/agent/report", pool.report(**{"limit": 30_000} | changes), key

    yield "report lower limits", 200, reporting(limit=19_999)
    yield "report an unused bit's loss", 200, reporting(last=0x7FFFFFFF)
    for loss, report in [
        ("one guest's bit", reporting(last=0xBFFFFFFF, limit=19_999)),
        ("a chain's start", reporting(first=0xFFFFFFFE)),
    ]:
        yield f"report the loss of {loss}", 200, report
        yield "report a gain", 200, reporting()
        yield "admit a host", 200, ("POST", f"{path}/admit")
    yield "admit a host again", 200, ("POST", f"{path}/admit")

    yield "take a host out", 200, ("POST", f"{path}/maintenance")
    yield "report during maintenance", 200, reporting(last=0xBFFFFFFF)
    yield "refuse to put a host back", 409, ("DELETE", f"{path}/maintenance")
    yield "report a gain", 200, reporting()
    yield "put a host back", 200, ("DELETE", f"{path}/maintenance")
    yield "reject a report", 422, ("PUT", "/agent/report", pool.report(limit=30_000) | {"x": 1}, key)
    yield "register a host", 201, ("POST", "/hosts", {"name": "new"})
    yield "edit a host", 200, ("PATCH", path, {"agent_url": None})
    yield "remove a host", 204, ("DELETE", "/hosts/new")

    # This has more than any other guest, so it changes what the pool has to offer.
    most = {"features": pool.bits[-1:], "limits": pool.each_limit(15_000)}
    yield "start a guest", 201, ("POST", "/guests", most | {"name": "new"})
    yield "stop a guest", 204, ("DELETE", "/guests/new")
    yield "refuse a guest", 409, ("POST", "/guests", most | {"name": "new", "limits": pool.each_limit(40_000)})
    yield "make a model", 201, ("POST", "/models", most | {"name": "new"})
    yield "hold a model", 200, ("PATCH", "/models/new", {"held": True})
    yield "start a guest on a model", 201, ("POST", "/guests", {"name": "new", "model": "new"})
    yield "stop a guest", 204, ("DELETE", "/guests/new")
    yield "release a model", 200, ("PATCH", "/models/new", {"held": False})
    yield "delete a model", 204, ("DELETE", "/models/new")
    yield "save the catalog", 200, ("PUT", "/catalog", pool.catalog(is_chained))


def time_call(pool, status, request):
    began = time.perf_counter()
    pool.call(*request, status=status)
    return time.perf_counter() - began


with serving(PORT) as small, serving(PORT + 1, is_chained=True) as large:
    fill(large, hosts=300, guests=4_000)
    fill(small, hosts=2, guests=2)

    # Each write goes to one pool just after the other, so a busy machine affects both alike.
    times = collections.defaultdict(list)
    for _ in range(ROUNDS):
        for (label, *in_small), (_, *in_large) in zip(writes(small, False), writes(large, True)):
            times[label].append((time_call(small, *in_small), time_call(large, *in_large)))

too_slow = []
for label, pairs in times.items():
    in_small, in_large = map(statistics.median, zip(*pairs))
    print(f"{label:40} {in_small * 1000:6.1f} ms in a small pool, {in_large * 1000:6.1f} ms in a large one")
    if in_large > MAX_RATIO * in_small:
        too_slow.append(label)
assert not too_slow, too_slow
