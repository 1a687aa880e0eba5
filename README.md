# Migration Pool CPU Baseline

A running virtual machine, or *guest*, can move only to a host that has every processor feature it was started with. This HTTP service keeps a pool of hosts safe for such moves. It gathers each host's features from an agent on that host, and works out what they all have. It shows what a new host would take away, and refuses one that lacks something a guest uses.

## How it describes a pool
- A *leaf* is a mask of 32 bits that a processor reports, such as `1.ecx`. Each bit is a *feature*, which is called by a name such as `aes`, or as `leaf:bit`.
- A *limit* is a number that a processor reports, such as its highest leaf number.
- The *catalog* is the operators' list of the leaves, the limits and the *dependencies*, which say that one feature requires another. A limit may have a `max`, which is the most that an agent may report. A leaf with a `needs` counts as empty on a host whose limit is lower than that.
- A *report* is an agent's account of its host's leaves and limits. The agent sends it, or the service collects it. One that doesn't fit the catalog is rejected whole.
- The *baseline* has the features that every host in the pool has, less any whose prerequisites are missing, and the lowest value of each limit.
- A *model* is a named set of features and limits that guests can start on. While an operator *holds* a model, it's protected as a running guest is.
- A guest or a held model is *stranded* if the baseline lacks one of its features, or has a limit that's lower than its own.

A host has one of four statuses.

| Status | Meaning |
|-|-|
| `candidate` | It's registered, and hasn't been admitted yet. |
| `admitted` | It's in the pool. Only these hosts count toward the baseline. |
| `suspended` | It left the pool by reporting a loss, and only an operator can admit it again. |
| `maintenance` | An operator has taken it out of the pool, and can put it back. |

## Running it

    stet build
    ADMIN_NAME=ann ADMIN_PASSWORD='a long password' tmp/main

The build puts a TLS helper beside the program, which has to stay with it.

| Setting | Meaning |
|-|-|
| `ADMIN_NAME`, `ADMIN_PASSWORD` | These make the first operator, who can add others. |
| `HOST`, `PORT` | It listens here, by default on 127.0.0.1:8080. |
| `DATA` | It keeps its data in this folder, by default `data`. |
| `AGENT_HOSTS` | It may collect reports only from these, written as `HOST` or `HOST:PORT` with commas between them. Leave it out if agents send their reports. |

In production, put a TLS proxy in front of it, list its public names in `HOSTS`, and set `STET_BEHIND_PROXY=https`. Without that setting all callers count as one, so a stranger's wrong passwords can hold up an operator's login.

Take a backup before you upgrade. Older data opens, but an older build may then refuse it.

## An example
In another shell, log in and save a catalog. This needs Python 3, and curl 7.82 or later.

```sh
URL=http://127.0.0.1:8080
field() { python3 -c "import json, sys; print(json.load(sys.stdin)['$1'])"; }
TOKEN=$(curl -s $URL/login --json '{"name": "ann", "password": "a long password"}' | field token)
call() { curl -s -w '\n' -H "Authorization: Bearer $TOKEN" -X "$1" "$URL$2" ${3:+--json} ${3:+"$3"}; }
report() { curl -s -w '\n' -H "Authorization: Bearer $1" -X PUT $URL/agent/report --json "$2"; }

call PUT /catalog '{
  "leaves": {
    "1.ecx": {"features": {"aes": 25, "xsave": 26, "avx": 28}},
    "7.0.ebx": {"features": {"avx2": 5}, "needs": {"limit": "max_leaf", "at_least": 7}}
  },
  "limits": {"max_leaf": {"max": 255}},
  "dependencies": [{"feature": "avx", "requires": "xsave"}, {"feature": "avx2", "requires": "avx"}]
}'
```

Register a host, let its agent report with its own key, admit the host, and record a running guest.

```sh
call POST /hosts '{"name": "new"}'
KEY=$(call POST /hosts/new/key | field key)
report "$KEY" '{"leaves": {"1.ecx": "0x16000000", "7.0.ebx": "0x20"}, "limits": {"max_leaf": 13}}'
call POST /hosts/new/admit
call POST /guests '{"name": "web", "features": ["aes", "avx2"]}'
```

Now try to admit a host that lacks xsave.

```sh
call POST /hosts '{"name": "old"}'
KEY=$(call POST /hosts/old/key | field key)
report "$KEY" '{"leaves": {"1.ecx": "0x12000000", "7.0.ebx": "0x20"}, "limits": {"max_leaf": 11}}'
call POST /hosts/old/admit
```

Without xsave the baseline would lose avx, and then the avx2 that the guest uses. So the host is refused with 409 and this reply, which is spaced out here.

```json
{
  "error": "would_strand_guests",
  "message": "The baseline would lack what running guests or held models need.",
  "comparison": {
    "admissible": false,
    "host": {
      "leaves": {"1.ecx": "0x12000000", "7.0.ebx": "0x00000020"},
      "limits": {"max_leaf": 11}, "features": ["aes", "avx", "avx2"]
    },
    "baseline": {
      "leaves": {"1.ecx": "0x16000000", "7.0.ebx": "0x00000020"},
      "limits": {"max_leaf": 13}, "features": ["aes", "xsave", "avx", "avx2"]
    },
    "new_baseline": {
      "leaves": {"1.ecx": "0x02000000", "7.0.ebx": "0x00000000"},
      "limits": {"max_leaf": 11}, "features": ["aes"]
    },
    "lost_features": ["xsave", "avx", "avx2"],
    "stranded_guests": [{"name": "web", "lost_features": ["avx2"], "lost_count": 1, "lost_limits": []}],
    "stranded_models": []
  }
}
```

You can download the same comparison as a sheet.

```sh
call GET /hosts/old/comparison.csv
```

```csv
kind,name,baseline,host,new_baseline,change,lost_features,lost_limits
host,old,,,,refused,,
limit,max_leaf,13,11,11,lowered,,
leaf,1.ecx,0x16000000,0x12000000,0x02000000,reduced,,
leaf,7.0.ebx,0x00000020,0x00000020,0x00000000,reduced,,
feature,aes,yes,yes,yes,,,
feature,xsave,yes,no,no,lost,,
feature,avx,yes,yes,no,lost,,
feature,avx2,yes,yes,no,lost,,
guest,web,,,,stranded,avx2,
```

While a model of today's baseline is held, the old host is refused with `would_strand_models`, even though no guest runs.

```sh
call POST /models '{"name": "v3", "from_baseline": true}'
call PATCH /models/v3 '{"held": true}'
call DELETE /guests/web
call POST /hosts/old/admit
```

Finally, take the new host out for maintenance, put it back, and start a guest on the model.

```sh
call POST /hosts/new/maintenance
call DELETE /hosts/new/maintenance
call POST /guests '{"name": "web", "model": "v3"}'
```

## Routes
An agent's key works only on `PUT /agent/report`. The other routes need an operator's token, apart from `POST /login` and `GET /healthz`. A failure is JSON with an `error` code, a `message`, and often the `field` at fault. NOTES.md has the finer rules, and the codes of the refusals.

| Route | What it does |
|-|-|
| `GET`, `PUT /catalog` | Reads or replaces the catalog. |
| `GET /baseline` | Shows the baseline's `leaves`, `limits` and `features`. |
| `GET`, `POST /hosts` | Lists hosts, or registers one by `name`, with an optional `agent_url`. |
| `GET`, `PATCH`, `DELETE /hosts/:name` | Shows a host, changes its `agent_url`, or removes it. |
| `POST`, `DELETE /hosts/:name/key` | Replaces or revokes its agent's key. |
| `PUT /agent/report` | Saves a report for the key's host. |
| `POST /hosts/:name/collect` | Fetches a report from `agent_url` by GET, and treats it alike. |
| `GET /hosts/:name/comparison`, `…/comparison.csv` | Shows what admitting the host would change. |
| `POST /hosts/:name/admit` | Admits the host, and replies with the comparison. |
| `POST`, `DELETE /hosts/:name/maintenance` | Takes the host out for maintenance, or puts it back. |
| `GET /guests` | Lists a page of guests, up to `?limit=`, which is 1 to 200 and by default 50. |
| `POST /guests` | Records a guest by `name`, with `features` and optional `limits`, or a `model`. |
| `GET`, `DELETE /guests/:name` | Shows a guest, or records that it has stopped. |
| `GET /models` | Lists models. One is `available` if a guest could start on it now. |
| `POST /models` | Makes a model by `name`, with `features` and optional `limits`, or `from_baseline`. |
| `GET`, `PATCH`, `DELETE /models/:name` | Shows a model and the hosts that it's `blocked_by`, sets `held`, or deletes it. |
| `GET`, `POST /operators` | Lists operators, or adds one by `name` and `password`, with your `current_password`. |
| `DELETE /operators/:id` | Removes another operator. |
| `POST /login`, `/logout`, `/password` | Starts or ends a session, or changes `password` to `new_password`. |

These are easy to miss:
- `PUT /catalog` replaces the whole catalog, so leaving out `dependencies` removes them.
- A page of guests can be shorter than its `limit`. Pass each page's `next` as `?from=`, until `next` is null.
- After a report gets 507 for a full disk, its host still counts by its old report, so send it again once there's room. The old report also still counts if the new one is malformed (400), can't be collected (502), is overtaken while it's being collected (409), or finds the server too busy (503).
- A refusal that lists guests has to go through them all, so many of those at once can be slow.

## What's proved, and what's only tested
`stet prove --thorough` checks the proofs, and `stet test --thorough --scripts` runs the tests. The proofs cover every input, for calls that return. They assume that the store and the server library work as documented.

These are proved of every route, including any that's added later:
- Nothing is stranded. By its last accepted report, every admitted host has all that each running guest and held model uses. Suspensions can still empty the pool while guests run.
- No host joins the pool on an outdated report. No single change of catalog locks every possible host out, or gives the name of a bit that's in use to another.
- A running guest never changes, nor do a model's bits and limits, and a guest has those of the model that it was started on.
- Only operators change the catalog, the guests and the models, or start and end maintenance. Every route is for operators, apart from those for reports, logging in and out, changing a password and checking health.
- An account is added only after a password has been confirmed. That it's the caller's own is only tested.

These are proved of the functions that decide and show things:
- The baseline has exactly the features and limits described above. A host in maintenance affects it no more than a removed one.
- Admitting, removing, taking out or putting back a host, starting or stopping a guest, making, holding or deleting a model, and saving a valid catalog are each refused exactly when the rules in NOTES.md say. Each changes only its own subject, and a refusal changes nothing. That the store then refuses one only for a quota or a lack of time or room is only tested.
- A report that has been read is accepted or rejected, and suspends its host, exactly when those rules say. Once either outcome is saved, the pool doesn't count on anything that the report shows has gone. That a rejection is saved in spite of its 422 is only tested.
- The baseline, a comparison, its sheet and a single model have the right values when they're handed to the JSON or CSV writer. A refusal that lists guests, models, features or limits finds just the right ones. A host that's refused for stranding gets 409 with the right code.
- The tallies that the server keeps to answer quickly always match its hosts, guests and models. That a failed change leaves them as they were is only tested.

Two rules aren't proved, but are checked on every change as the server runs. The quotas hold, and an agent can only report for its own host, which it can suspend but never admit.

Everything else is only tested:
- Tests cover reading requests, finding a report's unknown fields, checking a catalog, turning names into bits and passing them to the decisions. They also cover the other error codes and replies, the order of lists, and writing JSON and CSV. src/agreement.tests takes generated steps through the routes, and compares the answers with those of a second, plain implementation.
- Simulations cover signing in, keys, what an agent can learn, calls to fake agents, requests at the same time, crashes and disk faults. One test upgrades an old guest's saved row.
- The scripts in test/ run the built server on the largest catalog, and check that writes stay cheap in a large pool.
- The scripts in slow/ are run by hand, as in `PROGRAM=tmp/main slow/bursts.py`. With every quota full, the largest comparison was 130 MB and the server peaked at about 830 MB, so a comparison may use 1 GiB. The slowest request took up to a second and a half, and 1,000 writes at once took up to 3 s.
