# Migration Pool CPU Baseline

An HTTP service that gathers CPU feature leaves from an agent on each host, and works out the baseline that the whole pool offers. It shows what a joining host would take away, and refuses one that would strand a running guest, or a CPU model that the pool is held to. NOTES.md has the open questions and the finer rules.

## Running it

    stet build
    ADMIN_NAME=ann ADMIN_PASSWORD='a long password' tmp/main

| Setting | Meaning |
|-|-|
| `ADMIN_NAME`, `ADMIN_PASSWORD` | The first operator, who can add others |
| `HOST`, `PORT` | Where it listens, by default 127.0.0.1:8080. Put a TLS proxy in front of it, and list its public names in `HOSTS` |
| `DATA` | The folder for its data, by default `data` |
| `AGENT_HOSTS` | The agents that it may call, as `HOST` or `HOST:PORT` with commas between them. Leave it out if agents only send their reports |

The build puts a TLS helper beside the program, which has to stay with it.

Data from before there were models is upgraded as it's opened, and the earlier build then refuses it, so take a backup first. Likewise, a build from before there was maintenance refuses the data once any host has been taken out, and one from before there was `unknown_field` does once a report has been rejected for that.

## An example
In another shell, log in and configure the catalog of leaves, limits and dependencies.

```sh
URL=http://127.0.0.1:8080
field() { python3 -c "import json, sys; print(json.load(sys.stdin)['$1'])"; }
TOKEN=$(curl -s $URL/login --json '{"name": "ann", "password": "a long password"}' | field token)
call() { curl -s -w '\n' -H "Authorization: Bearer ${KEY:-$TOKEN}" -X "$1" "$URL$2" ${3:+--json} ${3:+"$3"}; }

call PUT /catalog '{
  "leaves": {
    "1.ecx": {"features": {"aes": 25, "xsave": 26, "avx": 28}},
    "7.0.ebx": {"features": {"avx2": 5}, "needs": {"limit": "max_leaf", "at_least": 7}}
  },
  "limits": {"max_leaf": {"max": 255}},
  "dependencies": [{"feature": "avx", "requires": "xsave"}, {"feature": "avx2", "requires": "avx"}]
}'
```

Register a host, let its agent report with its own key, admit it, and record a running guest.

```sh
call POST /hosts '{"name": "new"}'
KEY=$(call POST /hosts/new/key | field key) call PUT /agent/report \
  '{"leaves": {"1.ecx": "0x16000000", "7.0.ebx": "0x20"}, "limits": {"max_leaf": 13}}'
call POST /hosts/new/admit
call POST /guests '{"name": "web", "features": ["aes", "avx2"]}'
```

A host without xsave would cost the baseline avx and then avx2, so it's refused with 409.

```sh
call POST /hosts '{"name": "old"}'
KEY=$(call POST /hosts/old/key | field key) call PUT /agent/report \
  '{"leaves": {"1.ecx": "0x12000000", "7.0.ebx": "0x20"}, "limits": {"max_leaf": 11}}'
call POST /hosts/old/admit
call GET /hosts/old/comparison.csv
```

A model names a set of features and limits that guests can start on. While it's held, the old host is refused even if no guest runs.

```sh
call POST /models '{"name": "v3", "from_baseline": true}'
call PATCH /models/v3 '{"held": true}'
call DELETE /guests/web
call POST /hosts/old/admit
call POST /guests '{"name": "web", "model": "v3"}'
```

A host can be taken out of the pool for maintenance, and keeps its key, address and report. Here it's the only one, so the guest has to stop first.

```sh
call DELETE /guests/web
call POST /hosts/new/maintenance
call DELETE /hosts/new/maintenance
```

## Routes
An agent's key works only on `PUT /agent/report`. The others need an operator's token, apart from `POST /login` and `GET /healthz`. A failure is JSON with an `error` code, a `message`, and often the `field` at fault.

| Route | What it does |
|-|-|
| `GET`, `PUT /catalog` | Reads or replaces the catalog. One that would strand guests or held models gets 409 `would_strand_guests` or `would_strand_models`, with their names in `guests` and `models`. Otherwise, one that gives a feature's name to another bit, while a running guest or a held model has the old bit, gets 409 `feature_in_use`, with those names in `features`, and those `guests` and `models`, each in order of name |
| `GET /baseline` | The baseline's `leaves`, `limits` and `features` |
| `GET`, `POST /hosts` | Lists hosts, or registers one by `name`, with an optional `agent_url` |
| `GET`, `PATCH`, `DELETE /hosts/:name` | Shows a host, changes its `agent_url`, or removes it. Its `rejected` has the `error`, `field` and time (`at`) of its latest rejected report, or is null if there's been none since it last had one accepted |
| `POST`, `DELETE /hosts/:name/key` | Replaces or revokes its agent's key. Ten minutes after logging in, a new key needs your `password` |
| `PUT /agent/report` | Saves a report for the key's host. One that doesn't fit the catalog, or has a field other than `leaves` and `limits`, gets 422, and suspends an admitted host if it shows a loss |
| `POST /hosts/:name/collect` | Fetches the same JSON from `agent_url` by GET, and treats it alike. If the agent fails, this gets 502 |
| `GET /hosts/:name/comparison`, `…/comparison.csv` | The baseline with and without the host, the features that it would lose, and the guests and held models that would be stranded, each with its `lost_features` and `lost_limits` |
| `POST /hosts/:name/admit` | Admits the host, or refuses with 409 `would_strand_guests` or `would_strand_models`. Both replies have the comparison. A host that has to report again gets 409 `report_outdated`, here and for its comparison. One in maintenance gets 409 `in_maintenance` |
| `POST /hosts/:name/maintenance` | Gives an admitted host the status `maintenance`, in which it doesn't count but can still report. A candidate or suspended host gets 409 `not_admitted`, and the last admitted host gets 409 `last_host` while guests run |
| `DELETE /hosts/:name/maintenance` | Makes the host `admitted` again, or gets 409 `not_in_maintenance`. It's judged as an admission is, so it can also get `report_outdated`, `would_strand_guests` or `would_strand_models`, and then stays in maintenance |
| `GET`, `POST /guests` | Lists guests (`?limit=`, and `?from=` the last page's `next`), or records that one has started, by `name` and either `features` with optional `limits`, or a `model` |
| `GET`, `DELETE /guests/:name` | Shows a guest, or records that it has stopped |
| `GET`, `POST /models` | Lists models, each with its `features`, `limits`, `held`, and `available`, which says whether a guest could start on it now. Or makes one, by `name` and either `features` with optional `limits`, or `from_baseline`: true, which copies what's on offer |
| `GET`, `PATCH`, `DELETE /models/:name` | Shows a model with the hosts that it's `blocked_by`, sets `held`, or deletes it. Deleting gets 409 `in_use` while a guest that was started on it runs |
| `GET`, `POST /operators`, `DELETE /operators/:id` | Lists operators, adds one by `name` and `password` with your own `current_password`, or removes another |
| `POST /login`, `/logout`, `/password` | Starts or ends a session, or changes `password` to `new_password` |

What's *on offer* is the baseline that the pool would have if the best possible host joined. Starting a guest or holding a model that isn't within it gets 409 `not_in_baseline`, with the `features` and `limits` that fall short.

A bit can be renamed, or its name dropped, even while it's in use. So a name can be moved in two steps: save a catalog without it, and then one that gives it to the new bit. Guests and models then keep the old bit, and nothing keeps the new one in the pool for them. A model that isn't held keeps its old bit after a move in one step too.

## What's proved, and what's tested
The proofs cover every input, for calls that return, and assume that the store's tables and the server library work as documented.

To answer quickly, the server keeps tallies of what its hosts have and what its guests and held models use. They aren't saved, and are counted again at each start. It's proved that they're counted correctly and that every change keeps them in step, and the rules below rest on that. That a change which fails leaves them as they were is only tested.

Proved of every route, including any that's added later:
- Nothing is stranded: by its last accepted report, every admitted host has every feature, and at least every limit, of every running guest and every held model. Suspensions can still empty the pool while guests run.
- Unless the pool is empty, every running guest and held model fits the baseline, so its features also have their prerequisites and their leaves' `needs`.
- A host joins the pool, or returns from maintenance, only if it has no `rejected`, and the current catalog would accept its saved report.
- When the catalog changes, some host whose report it would accept could run all the running guests and held models.
- No single change of catalog gives the name of a running guest's or a held model's bit to another bit.
- A guest that has a `model` has exactly that model's bits and limits, and the model exists until the guest stops.
- A running guest doesn't change, nor do a model's bits and limits. Only operators change the guests, the models or the catalog.
- Only an operator starts or ends a host's maintenance. Doing so changes neither the catalog nor anything else about that host, unless the operator is removing it. That maintenance outlasts a restart is only tested.
- An account is added only after a password has been confirmed in the same request. That it's the caller's `current_password`, and the limit on guessing, are only tested.
- Every route is for operators alone, with five exceptions. `POST /login` and `GET /healthz` are public. `PUT /agent/report`, `POST /logout` and `POST /password` need a key or a token.

The next rules are proved of the decisions in src/baseline.stet and src/pool.stet. A change that they allow can still be refused if it's over a quota or runs out of time. That the store's checks refuse it for no other reason is only tested.
- The baseline's features are the largest set that lies in configured leaves, that every admitted host has, and that meets every dependency and every leaf's `needs`. Removing features always comes to an end. Each limit is the lowest among the admitted hosts. An empty pool's baseline has no features or limits.
- A host can be compared exactly when it's already in the pool, or has no `rejected` and a saved report that the catalog would accept. Which error the others get is only tested.
- Such a host is admitted or put back exactly when the new baseline has every feature, and at least every limit, of each running guest and held model. The ones listed as stranded are exactly those that need more.
- A host in maintenance can't be admitted, and no other host can be put back.
- A well-formed report is accepted exactly when no unknown field was found in it, all its leaves are configured and it has just the configured limits, none above its `max`. Finding unknown fields is only tested. An accepted report is saved as it was sent. It suspends an admitted host exactly when a guest or a held model would otherwise be stranded, and changes no other status.
- None of a rejected report is saved. The host gets a `rejected`, which an accepted report clears, and is suspended exactly when it was admitted and the report shows a loss. That this is kept when the reply is 422, that a slow collected answer doesn't undo it, and the reply's `error` and `field`, are only tested.
- Once a report has been accepted or rejected, the pool doesn't count on a bit or a limit's value that it shows has gone. This doesn't cover a report that's malformed (400, or 502 if collected), that's dropped because the host changed (409), or that the server is too busy to save (503). The host then still counts by its old report.
- A valid catalog is saved exactly when each guest and held model could run on the pool's hosts, if any, and on some host whose report it would accept, and it moves no name away from a bit that one of them has. If any couldn't run, exactly those are listed as stranded. Otherwise a refusal lists exactly the moved names whose old bits are in use, and the guests and held models that have those bits. Their order is only tested.
- A guest starts exactly when its name is free, the pool has a host and it's within what's on offer. A running one can always be stopped. A host can be removed unless it's the pool's last and guests run.
- A host can be taken out exactly when it's already in maintenance, which changes nothing, or it's admitted and could be removed. Only its status changes, as when it's put back. While it's out, the baseline and what's on offer have just the features and limits that they'd have if it were removed.
- A model is made exactly when its name is free and, if it's a copy of what's on offer, the pool has a host. It can be held exactly when it's within what's on offer, and can always be released. It can be deleted exactly when no guest that was started on it runs.
- A guest or a hold that isn't within what's on offer is refused for exactly the features and limits that fall short.
- Each of these changes only the one host, guest or model, or the catalog, and a refusal changes nothing, apart from a rejected report.

Proved of what an operator reads, up to the values that are handed to the JSON and CSV writers:
- Admitting a host that can be compared and isn't in maintenance, or putting back one that can and is, gives 409 if a guest or a held model would be stranded, and otherwise 200. The code is `would_strand_guests` if any guest would be, and else `would_strand_models`.
- The baseline and a comparison have the right masks, limits, `admissible`, lost features, and stranded guests and models. Each of those has the number of features that it would lose, the first 32, and the limits that would be too low. A feature is shown by the catalog's name for it, or else as `leaf:bit`.
- The sheet has the right verdict, and a row for each limit, each leaf, each feature of those leaves that the baseline or the host has, and each stranded guest and model. Their values and `change` are right. Spelling a mask, joining lost features and limits, and putting the rows and columns in the file are only tested.
- A model that's asked for by name has the right features, limits, `held` and `available`, and its `blocked_by` has exactly the admitted hosts whose own baseline would fall short of it. Their order, and which models a list has, are only tested.

Checked on every change as the server runs, and not proved: the quotas on hosts, guests and models hold, and an agent can only report for its own host. Its report can suspend that host, but never admit it.

Only tested:
- Reading requests, checking a catalog, turning names into bits, passing those to the decisions, writing the JSON and the CSV, and the other replies. src/agreement.tests takes generated steps through the routes, and after each compares the catalog, baseline, hosts, guests, models, comparisons and sheets with a plain model.
- That every route but the public ones refuses strangers, removed operators and revoked keys, and that an agent's key works only for reporting. That test finds the routes for itself.
- That an agent learns nothing about guests or models, apart from its host's status.
- Upgrading a guest that was saved before there were limits.
- Signing in, keys, calls to agents (which are fakes), requests at the same time, and crashes and disk faults.
- Size. test/join.py runs the built server on the largest catalog. slow/full_pool.py fills every quota too, with 64 limits on each guest. There the largest comparison was 130 MB, the slowest request took about a second and a half, and the server peaked at 830 MB. A comparison, or a refusal that has one, may use 1 GiB, in place of the usual 256 MiB for a request.
- Many writes at once. test/write_cost.py checks that each kind of write to the hosts, guests, models and catalog takes less than five times as long in a large pool as in a small one, and test/report_cost.py times each kind of report. slow/bursts.py has 1,000 hosts and up to 20,000 guests. There 1,000 reports that strand a guest took about 2 s, as did 900 starts, putting 300 hosts back took under 1 s, and admitting all 1,000 again took about 3 s. A refusal that lists guests still has to go through them all, so many of those at once can be slow.
