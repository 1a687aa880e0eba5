#!/usr/bin/env python3
"""Has a host try to join the built server's pool, with real sockets and files.

It uses the largest catalog, report and guest. slow/full_pool.py also has the most hosts and guests.
"""
import csv, http.server, io, json, threading
from harness import serving


def start_agent(report):
    """Returns the address of an agent that answers with this report."""

    class Agent(http.server.BaseHTTPRequestHandler):
        def do_GET(self):
            self.send_response(200)
            self.end_headers()
            self.wfile.write(json.dumps(report).encode())

    agent = http.server.HTTPServer(("127.0.0.1", 0), Agent)
    threading.Thread(target=agent.serve_forever, daemon=True).start()
    return f"http://127.0.0.1:{agent.server_port}/cpu"


with serving() as pool:
    catalog = pool.largest_catalog()
    pool.call("PUT", "/catalog", catalog)
    pool.call("PUT", "/catalog", catalog | {"leaves": catalog["leaves"] | {"extra": {}}}, status=400)

    pool.admit(pool.add_candidate(pool.report(limit=13)))
    pool.create("/guests", {"name": "web", "features": pool.features})

    # This host lacks the first feature, which brings the whole chain down.
    chained, unchained = pool.features[:1_001], pool.features[1_001:]
    agent_url = start_agent(pool.report(first=0xFFFFFFFE, limit=7))
    pool.create("/hosts", {"name": "old", "agent_url": agent_url})
    pool.call("POST", "/hosts/old/collect")

    pool.kill()
    pool.start()

    comparison = pool.call_json("POST", "/hosts/old/admit", status=409)["comparison"]
    assert comparison["lost_features"] == chained
    assert comparison["stranded_guests"][0]["lost_count"] == 1_001
    sheet = pool.call("GET", "/hosts/old/comparison.csv").decode("utf-8-sig")
    assert [row["name"] for row in csv.DictReader(io.StringIO(sheet)) if row["change"] == "lost"] == chained

    pool.call("DELETE", "/guests/web", status=204)
    pool.admit("old")
    baseline = pool.call_json("GET", "/baseline")
    assert baseline["features"] == unchained
    assert baseline["limits"] == pool.each_limit(7)

    pool.server.terminate()
    assert pool.server.wait(30) == 0, "the server didn't stop cleanly"
