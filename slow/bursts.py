#!/usr/bin/env python3
"""Sends many requests at once to a pool of 1,000 hosts, and checks that all are answered in seconds.

Run it with the program's path in PROGRAM, and perhaps the names of some cases. It takes a few minutes.
"""
import collections, json, os, sys, time
from concurrent.futures import ThreadPoolExecutor

sys.path.append(os.path.join(os.path.dirname(__file__), "..", "test"))
from harness import serving, short_name

HOSTS = 1_000
MAX_SECONDS = 10
faults = []


def check(is_right, outcome):
    print("ok   " if is_right else "WRONG", outcome, flush=True)
    if not is_right:
        faults.append(outcome)


def time_of(work):
    began = time.monotonic()
    work()
    return time.monotonic() - began


def expect_at_once(label, pool, requests, status, containing=b""):
    """Each request is the arguments for `Pool.call`. An operator writes meanwhile."""

    def send(request):
        got, text = pool.send_alone(*request)
        return got, containing in text

    write = ("PATCH", f"/hosts/{next(iter(pool.keys))}", {"agent_url": None})
    began = time.monotonic()
    with ThreadPoolExecutor(len(requests)) as clients:
        replies = clients.map(send, requests)
        written, _ = send(write)
        outcomes = collections.Counter(replies)
    took = time.monotonic() - began
    check(
        outcomes == {(status, True): len(requests)} and written == 200 and took < MAX_SECONDS,
        f"{label}: {dict(outcomes)} in {took:.1f} s, and the operator got {written}",
    )
    pool.connection = pool.connect()


def add_hosts(pool, count):
    return [pool.add_candidate(pool.report()) for _ in range(count)]


def fill(pool, guests):
    """Returns how long it took to admit the hosts, one after another."""
    first, *others = add_hosts(pool, HOSTS)
    pool.admit(first)
    for guest in guests:
        pool.create("/guests", guest)
    return time_of(lambda: [pool.admit(host) for host in others])


def fill_chained(pool):
    pool.create("/models", {"name": "all", "features": pool.bits, "limits": pool.each_limit(50)})
    return fill(pool, ({"name": pool.name("g", n), "model": "all"} for n in range(19_000)))


def expect_all_suspended(label, pool, report):
    reports = [("PUT", "/agent/report", report, key) for key in pool.keys.values()]
    expect_at_once(label, pool, reports, 200, b'"suspended"')


def one_guest_is_stranded():
    with serving() as pool:
        usual = {"features": pool.bits[31::32], "limits": pool.each_limit(50)}
        guests = [usual | {"name": pool.name("g", n)} for n in range(19_999)]
        fill(pool, guests + [{"name": "zz", "features": [pool.bits[-2]]}])
        expect_all_suspended("one guest's bit is lost", pool, pool.report(last=0xBFFFFFFF, limit=99))


def a_chain_is_lost():
    with serving(is_chained=True) as pool:
        fill_chained(pool)
        expect_all_suspended("a chain's start is lost", pool, pool.report(first=0xFFFFFFFE))


def hosts_return():
    with serving(is_chained=True) as pool:
        took = fill_chained(pool)
        check(took < MAX_SECONDS, f"999 hosts are admitted in turn in {took:.1f} s")

        paths = [f"/hosts/{host}/maintenance" for host in list(pool.keys)[:300]]
        expect_at_once("hosts are taken out", pool, [("POST", path) for path in paths], 200)
        expect_at_once("hosts are put back", pool, [("DELETE", path) for path in paths], 200)
        statuses = collections.Counter(h["status"] for h in json.loads(pool.call("GET", "/hosts"))["hosts"])
        check(statuses == {"admitted": HOSTS}, f"the hosts are then {dict(statuses)}")

        admissions = [("POST", f"/hosts/{host}/admit") for host in pool.keys]
        expect_at_once("hosts are admitted again", pool, admissions, 200)


def guests_start():
    def time_starts(hosts):
        with serving(name=short_name) as pool:
            for host in add_hosts(pool, hosts):
                pool.admit(host)
            guests = [{"name": f"g{n}", "features": pool.bits[:1]} for n in range(2_000)]
            return time_of(lambda: [pool.create("/guests", guest) for guest in guests])

    alone, among_many = time_starts(1), time_starts(HOSTS)
    check(among_many < 2 * alone, f"2,000 starts take {among_many:.1f} s, and {alone:.1f} s with one host")

    with serving(is_chained=True) as pool:
        fill_chained(pool)
        starts = [("POST", "/guests", {"name": pool.name("new", n), "model": "all"}) for n in range(900)]
        expect_at_once("guests start", pool, starts, 201)


for case in [one_guest_is_stranded, a_chain_is_lost, hosts_return, guests_start]:
    if case.__name__ in sys.argv or len(sys.argv) == 1:
        case()
assert not faults, faults
