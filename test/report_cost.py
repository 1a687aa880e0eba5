#!/usr/bin/env python3
"""Checks that a report with news costs about as much as one without, in a large pool.

Changes are saved one at a time, and an update reaches every host at once. So if each report went
through all the hosts' leaves or all the guests, the agents and the operators would be kept waiting.
"""
import http.client, json, os, statistics, subprocess, time

HOSTS, GUESTS, MODELS = 150, 5_000, 100
MAX_RATIO = 5
PASSWORD = "a long password"

leaves = [f"leaf{n}-".ljust(64, "x") for n in range(64)]
first, last = leaves[0], leaves[-1]
catalog = {
    "leaves": {leaf: {} for leaf in leaves} | {last: {"needs": {"limit": "top", "at_least": 7}}},
    "limits": {"top": {}},
    "dependencies": [{"feature": f"{first}:2", "requires": f"{first}:1"}],
}
used = [f"{leaf}:31" for leaf in leaves[:-1]]


def report(top=13, first_mask=0xFFFFFFFF, other_masks=0xFFFFFFFF):
    masks = {leaf: hex(other_masks) for leaf in leaves} | {first: hex(first_mask)}
    return {"leaves": masks, "limits": {"top": top}}


# Every host goes through these in order, and is left with the given status.
updates = [
    ("a lower limit", report(top=12), "admitted"),
    ("a limit below a leaf's need", report(top=6), "admitted"),
    ("a higher limit", report(), "admitted"),
    ("a lost feature", report(first_mask=0xFFFFFFFE), "admitted"),
    ("a lost prerequisite", report(first_mask=0xFFFFFFFC), "admitted"),
    ("a loss in every leaf", report(first_mask=1 << 31, other_masks=1 << 31), "admitted"),
    ("new features", report(), "admitted"),
    ("a lost feature that's in use", report(first_mask=0x7FFFFFFF), "suspended"),
]


def call(method, path, body=None, token=None):
    headers = {"content-type": "application/json"}
    if token or session:
        headers["authorization"] = f"Bearer {token or session}"
    connection.request(method, path, None if body is None else json.dumps(body), headers)
    reply = connection.getresponse()
    text = reply.read()
    assert reply.status < 300, (method, path, reply.status, text[:300])
    return json.loads(text)


def add_host(name):
    call("POST", "/hosts", {"name": name})
    key = call("POST", f"/hosts/{name}/key")["key"]
    call("PUT", "/agent/report", report(), key)
    call("POST", f"/hosts/{name}/admit")
    return key


def time_report(key, sent, status):
    began = time.perf_counter()
    assert call("PUT", "/agent/report", sent, key)["status"] == status
    return time.perf_counter() - began


# Each report is sent twice in a row, so a slow or busy machine affects both times alike.
def cost_of_news(keys, sent, status):
    times = [[time_report(key, sent, status) for _ in range(2)] for key in keys]
    news, repeats = zip(*times)
    return statistics.median(news) / statistics.median(repeats)


settings = {"ADMIN_NAME": "ann", "ADMIN_PASSWORD": PASSWORD}
server = subprocess.Popen([os.environ["PROGRAM"]], env=os.environ | settings, stdout=subprocess.PIPE)
try:
    assert server.stdout.readline(), "the server didn't start"
    connection = http.client.HTTPConnection("127.0.0.1", int(os.environ["PORT"]), timeout=60)
    session = None
    session = call("POST", "/login", {"name": "ann", "password": PASSWORD})["token"]
    call("PUT", "/catalog", catalog)
    keys = [add_host("host0")]
    for n in range(GUESTS):
        call("POST", "/guests", {"name": f"guest{n}", "features": used, "limits": {"top": 5}})
    for n in range(MODELS):
        call("POST", "/models", {"name": f"model{n}", "features": used, "limits": {"top": 5}})
        call("PATCH", f"/models/model{n}", {"held": True})
    keys += [add_host(f"host{n}") for n in range(1, HOSTS)]

    ratios = {label: cost_of_news(keys, sent, status) for label, sent, status in updates}
    for label, ratio in ratios.items():
        print(f"{label:32} {ratio:5.1f} times a repeat")
    assert max(ratios.values()) < MAX_RATIO, ratios
finally:
    server.kill()
