# Reviews

## 2027-01-07, of e55867d
One bug was found, which needs a full pool. No wrong baseline, verdict or comparison was found, and no acknowledged change was lost.

### Bug: an update that strands one guest can stall a full pool for a minute
**Input.**
1. Configure 64 leaves and 64 limits, with no `needs`, `max` or dependencies. Give the leaves, limits, hosts and guests names of 64 characters that differ only at the end.
2. Admit 1,000 hosts, each with every mask 0xffffffff and every limit 100.
3. Start 19,999 guests whose names begin with `g`, each with bit 31 of every leaf and every limit at 50.
4. Start the guest `zz`, with only bit 30 of the last leaf.
5. Have all 1,000 agents send `PUT /agent/report` at once, as after a microcode update, with the last leaf 0xbfffffff and every limit 99.

**The right answer.** Every report gets 200 with `suspended`, within seconds, since no host can run `zz` any more. All of this is within the limits in NOTES.md, and README.md says that 1,000 agents report a change in about a second in such a pool. The same reports take 2.7 s if that guest is named `aa`, and 0.7 s if it isn't running.

**What it did.** The reports took 60 s. In two runs, 312 and 252 of them got 503 `unavailable`, and those hosts were still `admitted` afterward, counted as having the bit that `zz` needs and that they'd said was gone. An operator's `DELETE /guests/:name` meanwhile waited 30 s, and in one run got 503 too.

| Variation | Time | Reports that got 503 |
|-|-|-|
| Only 8 of the limits are lowered | 41 s | 0 |
| Only one is lowered | 13 s | 0 |
| Short names, such as `g123` and `lim5` | 43 s | 0 |
| Short names, and bit 30 goes from every leaf | 58 s | 82 |
| Short names, a catalog of 8 leaves and 4 limits, and one limit lowered | 2.2 s | 0 |

### For the owner to decide
NOTES.md allows each of these. Each was tried, and could hurt.
- **A malformed report hides a loss.** An admitted host sent `1.ecx` 0x0 with one extra field, `model`, while a guest used avx2. It got 400, and stayed admitted with its old bits and no `rejected`. So if an upgraded agent adds a field, its host goes stale, and only an old `reported_at` shows it.
- **Of two collections that overlap, the first to finish wins.** The older answer was saved. The newer one showed a loss, and was dropped with 409 `changed`, so the host stayed admitted until it was asked again.
- **A restored leaf brings back old bits.** With `7.0.ebx` out of the catalog, a host sent a report without it, which was rejected for an unknown leaf. Once the leaf was restored, a guest started with avx2, though that host's latest report didn't have it.
- **Rejected reports can empty the pool over a bit that nobody uses.** Both hosts reported an unknown leaf and no avx, while the one guest used only aes. Both were suspended, and a new guest got `empty_pool`.
- **A removed operator can still use a host's key.** One who had made the key suspended that host with it after being removed. Nothing shows which keys they made.
- **An old rejection keeps a host in maintenance.** An admitted host whose `rejected` showed no loss was taken out, and putting it straight back got `report_outdated`. So taking a host out can't always be undone, even if nothing has changed. This belongs with the open question in NOTES.md.

### What was tried
All of it was on the built server.
- 20,000 random steps against a model written for this review, with a kill and a restart in each of 50 runs. They covered catalogs, reports, admissions, maintenance, guests and models, and compared the error codes, baseline, statuses, `blocked_by`, and the lost features and stranded guests in comparisons and sheets.
- Odd JSON (repeated keys, nulls, the edges of masks and limits), odd names in paths, pages and the sheet, and odd agent addresses.
- Strangers, agents' keys on operators' routes, removed operators, and repeats with an idempotency key.
- A guest starting as a weaker host is put back, 200 times. Exactly one succeeded each time.
- An agent that drips its answer, and maintenance, removal or a kill during a collection.
- Data written by the build from before there were models, and a second server on the same folder.
- A full pool with a chain of 1,000 dependencies and 100 held models. A report or a new catalog there took up to 0.28 s. None failed, but that's close to the 250 ms of CPU time that those routes are allowed.
