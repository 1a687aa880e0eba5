# Reviews

## 2027-01-07, of be6b501
This review looked where the one below didn't. Two bugs were found, and both are slowness in a large pool. No wrong baseline, verdict or comparison was found, and no crash lost an acknowledged change. The code hasn't changed since that review, so its bug is still open.

The *full pool* here has 64 leaves, 64 limits, names of 64 characters, and a chain of 1,000 dependencies in which each bit requires the one before, listed from last to first. Each leaf `needs` the first limit to be at least 7. There are 999 admitted hosts, with every mask 0xffffffff and every limit 100, and 19,000 guests on a model that has every bit and every limit at 50.

### Bug 1: bringing many hosts back at once fails for half of them
**Input.** In the full pool, take 300 hosts out for maintenance, and then send all 300 `DELETE /hosts/:name/maintenance` at once, as a script might after patching them.

**The right answer.** Each gets 200, within seconds. No host, guest or catalog changed meanwhile, the baseline stays the same, and taking them all out took 0.2 s.

**What it did.** It took 30 s, and 138 got 503 `unavailable`. An operator's other write waited 29 s, though an agent's report wasn't held up.

| Variation | Time | Got 503 |
|-|-|-|
| No dependencies | 30 s | 144 |
| 998 hosts are put back one at a time | 141 s | 0 |
| `POST /hosts/:name/admit` for all 999 at once, though they're already admitted | 60 s | 483 |
| Short names, 20 leaves, 4 limits and 100 dependencies | 7 s | 0 |

### Bug 2: recording a large pool's guests takes minutes
**Input.**
1. Configure 64 leaves and 64 limits, with short names and no `needs`, `max` or dependencies.
2. Admit 1,000 hosts, each with every mask 0xffffffff and every limit 100.
3. Send 20,000 `POST /guests`, one after another, each with the one feature `leaf0:0`, as when a running cluster is first recorded.

**The right answer.** It takes seconds. The hosts and the catalog don't change meanwhile, and the same guests take 21 s with one admitted host, which gives the same baseline. Stopping them all takes 8 s.

**What it did.** It took 390 s. Sending them together is no faster: 1,000 at once took 22 s. With 20 leaves and 4 limits, the 20,000 took 85 s. In the full pool, 900 starts at once took 52 s, and 41 got 503, which leaves those guests unrecorded unless the caller tries again.

### Another input for the earlier review's bug
In the full pool, all 999 agents reported at once that they'd lost the chain's first bit, which every guest uses. That took 24 s, and an operator's write waited 12 s, though none got 503. It took 14 s with the chain listed from first to last, and 0.9 s with no dependencies.

### For the owner to decide
Each of these was tried, and could hurt. They're allowed by NOTES.md or README.md, or are the server library's way.
- **Set up as README.md says, a stranger can keep an operator from logging in.** Behind a proxy with only `HOSTS` set, every caller counts as one address. While a stranger sent up to ten wrong passwords a second for `ann`, her right one, forwarded for another address, got 429 in 12 of 13 tries. With `STET_BEHIND_PROXY=https`, all 14 tries worked. The log mentions that setting, but README.md doesn't.
- **Correcting a feature's bit leaves running guests unprotected.** The catalog had avx2 as bit 4 by mistake, and a guest and a held model were given avx2. Correcting it to bit 5 got 200 with no warning, and they kept `7.0.ebx:4`. A host without avx2 was then admitted, with no guest listed as stranded.
- **A host can be admitted on another host's report.** A host without xsave was refused. Its `agent_url` was also another host's, as after a slip in copying, and once it had been collected it was admitted. Addresses needn't differ, and a report doesn't say which host it's from.
- **A full disk hides a loss.** Two hosts reported losing a guest's feature, got 507, and stayed admitted with no `rejected`, even once there was room again. `GET /healthz` still said `ok`. README.md's list of the reports that aren't covered leaves out 507.
- **A catalog can be overwritten by a stale copy.** `GET /catalog` has no ETag, and a `PUT` with a wrong `If-Match` got 200. One that left out `dependencies` removed them all. A host without xsave was then admitted beside a guest with avx2, and restoring the dependencies got 409.
- **A page of guests can be far shorter than its `limit`.** `?limit=200` gave 39 guests with 640 features each, and 6 in the full pool. Following `next` listed them all, but a script that stops at a short page would miss most. A `from` that isn't a cursor, such as a guest's name, gives the first page again.
- **Two kinds of damage to the data don't stop the server.** After a kill, with its journal cut in half, it started with 11 of 100 guests, and logged only that 21 bytes were removed. When its folder was moved and a copy put in its place, it went on acknowledging guests, and one started then was gone after a restart.

### What else was tried
All of it was on the built server, and none of it found a bug.
- 348,000 accepted and rejected reports from 16 agents at once, across 60 kills and shutdowns. Each host kept its last acknowledged report or rejection, and neither memory nor the data folder grew.
- Each data file removed, cut short or corrupted, a folder reached through a link, writes that fail for lack of room, and data from the first release (79dcdca), including catalogs that would now be refused.
- Agents that answer with HTTP/1.0, chunks, gzip, a 103, a cut body, two replies, a late reply or exactly 1 MiB. 990 collections at once, with up to all of the agents hanging. Ten forms of `AGENT_HOSTS` and address, one with 1,000 entries.
- 500 replacements of one key, keys after a new password and after the ten minutes, hosts whose names differ only in case, and a reused idempotency key on reports and collections.
- Two operators removing each other at once, 40 times, which always left one, and a restart after the first operator was removed.
- Bodies of 1 MiB with over 100,000 entries. Up to 24 of the largest comparisons or sheets at once, with `STET_MEMORY` from 1G to 4G: one got 507, and the server kept taking reports.

## 2027-01-07, of e55867d
One bug was found, which needs a full pool. No wrong baseline, verdict or comparison was found, and no acknowledged change was lost.

### Bug: an update that strands one guest can stall a full pool for a minute
**Input.**
1. Configure 64 leaves and 64 limits, with no `needs`, `max` or dependencies. Give the leaves, limits, hosts and guests names of 64 characters that differ only at the end.
2. Admit 1,000 hosts, each with every mask 0xffffffff and every limit 100.
3. Start 19,999 guests whose names begin with `g`, each with bit 31 of every leaf and every limit at 50.
4. Start the guest `zz`, with only bit 30 of the last leaf.
5. Have all 1,000 agents send `PUT /agent/report` at once, as after a microcode update, with the last leaf 0xbfffffff and every limit 99.

**The right answer.** Every report gets 200 with `suspended`, within seconds, since no host can run `zz` any more. All of this is within the limits in NOTES.md, and README.md says that 1,000 agents report a change in about a second in such a pool. The same reports take 2.7 s if that guest is named `aa`, and 0.7 s if it isn't running.

**What it did.** The reports took 60 s. In two runs, 312 and 252 of them got 503 `unavailable`, and those hosts were still `admitted` afterward, counted as having the bit that `zz` needs and that they'd said was gone. An operator's `DELETE /guests/:name` meanwhile waited 30 s, and in one run got 503 too.

| Variation | Time | Reports that got 503 |
|-|-|-|
| Only 8 of the limits are lowered | 41 s | 0 |
| Only one is lowered | 13 s | 0 |
| Short names, such as `g123` and `lim5` | 43 s | 0 |
| Short names, and bit 30 goes from every leaf | 58 s | 82 |
| Short names, a catalog of 8 leaves and 4 limits, and one limit lowered | 2.2 s | 0 |

### For the owner to decide
NOTES.md allows each of these. Each was tried, and could hurt.
- **A malformed report hides a loss.** An admitted host sent `1.ecx` 0x0 with one extra field, `model`, while a guest used avx2. It got 400, and stayed admitted with its old bits and no `rejected`. So if an upgraded agent adds a field, its host goes stale, and only an old `reported_at` shows it.
- **Of two collections that overlap, the first to finish wins.** The older answer was saved. The newer one showed a loss, and was dropped with 409 `changed`, so the host stayed admitted until it was asked again.
- **A restored leaf brings back old bits.** With `7.0.ebx` out of the catalog, a host sent a report without it, which was rejected for an unknown leaf. Once the leaf was restored, a guest started with avx2, though that host's latest report didn't have it.
- **Rejected reports can empty the pool over a bit that nobody uses.** Both hosts reported an unknown leaf and no avx, while the one guest used only aes. Both were suspended, and a new guest got `empty_pool`.
- **A removed operator can still use a host's key.** One who had made the key suspended that host with it after being removed. Nothing shows which keys they made.
- **An old rejection keeps a host in maintenance.** An admitted host whose `rejected` showed no loss was taken out, and putting it straight back got `report_outdated`. So taking a host out can't always be undone, even if nothing has changed. This belongs with the open question in NOTES.md.

### What was tried
All of it was on the built server.
- 20,000 random steps against a model written for this review, with a kill and a restart in each of 50 runs. They covered catalogs, reports, admissions, maintenance, guests and models, and compared the error codes, baseline, statuses, `blocked_by`, and the lost features and stranded guests in comparisons and sheets.
- Odd JSON (repeated keys, nulls, the edges of masks and limits), odd names in paths, pages and the sheet, and odd agent addresses.
- Strangers, agents' keys on operators' routes, removed operators, and repeats with an idempotency key.
- A guest starting as a weaker host is put back, 200 times. Exactly one succeeded each time.
- An agent that drips its answer, and maintenance, removal or a kill during a collection.
- Data written by the build from before there were models, and a second server on the same folder.
- A full pool with a chain of 1,000 dependencies and 100 held models. A report or a new catalog there took up to 0.28 s. None failed, but that's close to the 250 ms of CPU time that those routes are allowed.
