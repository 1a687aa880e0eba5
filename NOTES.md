# Notes

## Open questions about the spec
None.

## Rules that must always hold
1. No running guest or held model is stranded: every host in the pool has every feature, and at least every limit, of each. So does the baseline, unless the pool is empty.
2. A host joins the pool, or returns to it from maintenance, only if its latest well-formed report was accepted and fits the current catalog. Such a host is refused exactly when the baseline that it would give would strand a running guest or a held model, and a refusal changes nothing.
3. The baseline has every feature that all admitted hosts have and whose prerequisites it also has, and no others.
4. Each limit in the baseline is the lowest value among the admitted hosts.
5. A report with a leaf outside the configured set, or with an unknown top-level field, is rejected whole.
6. An agent can report only for its own host, and only operators can do anything else.
7. A change that was acknowledged survives a crash, and so does a rejection that was answered with 422.
8. No admitted host is counted as having a bit, or a limit's value, that its latest well-formed report shows it has lost, even if that report was rejected. A report is well formed whatever unknown top-level fields it has.
9. No catalog is saved under which no possible host could run the running guests and the held models.
10. A guest started on a model has exactly that model's bits and limits until it stops, and a model's never change.
11. Only an operator starts or ends a host's maintenance. No report, catalog or restart does.
12. While a host is in maintenance, the baseline is just what it would be had that host been removed.
13. No single change of catalog moves the name of a bit that a running guest or a held model has to another bit.
14. No write reads every host's or guest's features and limits, except to list the guests in a refusal. Writes wait for each other, and one may be sent for every host or guest at once.

## Other rules
- A host is a `candidate`, `admitted`, `suspended` or in `maintenance`. Only an admitted host is in the pool, and counts toward the baseline or what's on offer. Only an operator can admit a suspended host again.
- Only an admitted host can be taken out for maintenance. It keeps its key, its address and its report. Its reports are checked and saved as usual, but never suspend it.
- Putting a host back is judged as an admission is, and a refusal leaves it in maintenance. Nothing keeps new guests within what a host that's out can run.
- Admitting a host that's in maintenance gets 409 `in_maintenance`, before its report, guests and models are considered.
- A host asks to join by reporting, and an operator sees the comparison and admits it. Its agent is told only the host's status, and nothing about guests or models, though a suspension by an accepted report implies that some guest or held model needs what it took away.
- A report that fits the catalog is saved even if an admitted host has lost features, as after a microcode update. If that would strand a running guest or a held model, the host is suspended.
- A host that isn't admitted has to report again if it has a `rejected`, or if the catalog would reject its saved report, even if that was so before its maintenance began. Until then, admitting it or putting it back, its comparison and its sheet get 409 `report_outdated`, before guests and models are considered. A host with no saved report gets `no_report` instead, and one that's admitted gets neither.
- An empty pool's baseline has no features and no limits, and no guest can start in it.
- The last admitted host can't be removed or taken out for maintenance while guests run. It can be suspended, and the next host then has to offer all that the guests use. A held model doesn't keep the last host from leaving, but the next host has to offer all of it too.
- Guests belong to the pool. The service doesn't know which host each is on.
- What's *on offer* is the baseline that the pool would have if the best possible host joined. That host has every bit, and each limit at its highest allowed value.
- A guest can start only with features and limits that are on offer, and they can't change while it runs. Otherwise it gets 409 `not_in_baseline`, with the `features` and `limits` that fall short.
- A new catalog is refused if a running guest or a held model wouldn't be within what's on offer under it. So a `max` can't go below their limits, or below what a leaf of theirs needs.
- A catalog gets `feature_in_use` only if it's valid and would strand nothing. A guest or a held model has the old bit however it asked for it, but not just because one of its features requires that bit. A moved name whose old bit isn't in use isn't listed.
- A host or a catalog is refused with `would_strand_guests` if any guest would be stranded, and else with `would_strand_models`.
- Hosts report a limit's values. Operators only name each limit, and may give it a `max`, above which a report is rejected.
- A guest or a model is stranded by a limit that's lower than its own, as it is by a lost feature. A limit that it doesn't give counts as 0, and so does one that's dropped from the catalog.
- A model may ask for more than is on offer, but can be held only if it's within that. An empty pool can hold one. A model that isn't held blocks nothing.
- A model isn't `available` while the guests' quota is full, though no host blocks it.
- A held model can always be released. It can also be deleted, unless a guest that was started on it runs.
- A host is in a model's `blocked_by` if it's admitted and the baseline of that host alone would fall short of the model. So a lowered `max` can make a model unavailable though no host blocks it.
- In a new guest or model, a field that's null counts as left out, and so does `from_baseline`: false.
- The highest leaf number hides a leaf only where an operator gives that leaf a `needs`, such as `max_leaf` of at least 7.
- An agent can send its report, or the service can ask for it, with the same checks.
- A mask has 32 bits, and is sent as `0x` and up to eight hex digits. A limit is from 0 to 4,294,967,295.
- A report may leave out a leaf, which counts as 0. It has to give every configured limit, and no other.
- A rejected report suspends an admitted host if it shows less than the saved one, whether or not a guest uses what went. That is, it lacks a saved bit of a leaf that's configured or that it gives, or has a lower value for a limit that both give. Otherwise the status stays, so a catalog change alone can't empty the pool.
- A rejected report is judged by the catalog of its time. If it leaves out a leaf that isn't configured, the saved bits count again once that leaf is restored.
- A malformed report, or an agent that fails, changes nothing.
- A report with unknown fields gets 422 `unknown_field`, before any other reason for rejecting it, and its `field` is the first of them. Their values can be any JSON, even null, and their names may repeat.
- A rejection gives only the first 64 characters of an unknown field's, leaf's or limit's name, and so does `unknown_limit` for a guest or a model.
- A leaf that's added to the catalog counts as 0 until the host reports it, and so does a new limit for a host that's already admitted.
- A feature is a bit of a leaf. It can be called by its name or as `leaf:bit`, and renaming it doesn't change which bit a guest uses.
- Features that require each other stay or go together.
- A comparison lists every stranded guest and held model, with how many features it would lose, the names of the first 32, and the names of all the limits that would be too low.
- The sheet puts a `'` before a name that looks like a number, such as `007` or `1:5`, but not before one that a spreadsheet may read as a date, such as `dec-01`.
- Collecting waits 10 s for the agent, sends no credential, and follows no redirect. Its answer may start with a byte-order mark, and is dropped with 409 if the host got another report, even a rejected one, or another address meanwhile.
- A host's key works until it's replaced or revoked or the host is removed, even if the operator who made it is removed. Someone who kept a copy can still suspend that host, or report features that it doesn't have.
- Adding an operator always needs the caller's own password, however new their session is. A wrong one counts toward the same limit on guessing as in `POST /password`.
- The name of a host, guest, model, leaf, feature or limit is 1 to 64 ASCII letters, digits, dots, dashes or underscores, and starts with a letter or a digit.
- There can be 1,000 hosts, 20,000 guests, 100 models, 64 leaves, 64 limits and 1,000 dependencies. A request or an agent's answer can be 1 MiB.
