#!/usr/bin/env python3
"""Checks that a report with news costs about as much as a repeat of it, in one large pool.

write_cost.py varies the pool's size, and has one host report. This varies what a report changes,
and takes each update through every host, so that the baseline moves too. Only this has held models,
a leaf that's hidden by a lower limit, and a loss in every leaf at once.
"""
import statistics, time
from harness import serving

HOSTS, GUESTS, MODELS = 150, 5_000, 100
MAX_RATIO = 5

# Every host goes through these in order. Each has the arguments for `Pool.report`, and the status
# that the host is left with.
UPDATES = [
    ("a lower limit", {"limit": 12}, "admitted"),
    ("a limit below a leaf's need", {"limit": 6}, "admitted"),
    ("a higher limit", {}, "admitted"),
    ("a lost feature", {"first": 0xFFFFFFFE}, "admitted"),
    ("a lost prerequisite", {"first": 0xFFFFFFFC}, "admitted"),
    ("a loss in every leaf", {"others": 1 << 31}, "admitted"),
    ("new features", {}, "admitted"),
    ("a lost feature that's in use", {"first": 0x7FFFFFFF}, "suspended"),
]


def fill(pool):
    catalog = pool.catalog()
    catalog["leaves"][pool.leaves[-1]] = {"needs": {"limit": pool.limits[0], "at_least": 7}}
    catalog["dependencies"] = [{"feature": pool.bits[2], "requires": pool.bits[1]}]
    pool.call("PUT", "/catalog", catalog)

    pool.admit(pool.add_candidate(pool.report()))
    used = {"features": [f"{leaf}:31" for leaf in pool.leaves[:-1]], "limits": pool.each_limit(5)}
    for n in range(GUESTS):
        pool.create("/guests", used | {"name": f"guest{n}"})
    for n in range(MODELS):
        pool.create("/models", used | {"name": f"model{n}"})
        pool.call("PATCH", f"/models/model{n}", {"held": True})
    for _ in range(HOSTS - 1):
        pool.admit(pool.add_candidate(pool.report()))


def time_report(pool, key, report, status):
    began = time.perf_counter()
    assert pool.call_json("PUT", "/agent/report", report, key)["status"] == status
    return time.perf_counter() - began


# Each report is sent twice in a row, so a slow or busy machine affects both times alike.
def cost_of_news(pool, report, status):
    times = [[time_report(pool, key, report, status) for _ in range(2)] for key in pool.keys.values()]
    news, repeats = zip(*times)
    return statistics.median(news) / statistics.median(repeats)


# With one limit a repeat is cheap, so any extra work stands out.
with serving(limits=1) as pool:
    fill(pool)
    ratios = {label: cost_of_news(pool, pool.report(**changes), status) for label, changes, status in UPDATES}

for label, ratio in ratios.items():
    print(f"{label:32} {ratio:5.1f} times a repeat")
assert max(ratios.values()) < MAX_RATIO, ratios
