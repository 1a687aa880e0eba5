# Notes

## Open questions about the spec
- **Should a guest start with a feature that no host could report any more?** While no guest uses a leaf, an operator can set a limit's `max` below that leaf's `needs`. Admitted hosts keep their saved limits until they report again, so the leaf stays in the baseline, and a guest can start with it. No host can then be admitted until the catalog is mended or that guest stops.

## Rules that must always hold
1. No running guest is stranded: every host in the pool has every feature that any running guest uses, and so does the baseline, unless the pool is empty.
2. A host joins the pool only if its latest well-formed report was accepted and fits the current catalog. Such a host is refused exactly when the baseline that it would give lacks a feature that a running guest uses, and a refusal changes nothing.
3. The baseline has every feature that all admitted hosts have and whose prerequisites it also has, and no others.
4. Each limit in the baseline is the lowest value among the admitted hosts.
5. A report with a leaf outside the configured set is rejected whole.
6. An agent can report only for its own host, and only operators can do anything else.
7. A change that was acknowledged survives a crash, and so does a rejection that was answered with 422.
8. No admitted host is counted as having a bit, or a limit's value, that its latest well-formed report shows it has lost, even if that report was rejected.
9. No catalog is saved under which no possible host could run the running guests.

## Other rules
- A host is a `candidate`, `admitted` or `suspended`. A suspended host doesn't count toward the baseline, and only an operator can admit it again.
- A host asks to join by reporting, and an operator sees the comparison and admits it. Its agent is told only the host's status, and nothing about guests, though a suspension by an accepted report implies that some guest uses a feature that it took away.
- A report that fits the catalog is saved even if an admitted host has lost features, as after a microcode update. If a running guest would lose one, the host is suspended.
- A candidate or suspended host has to report again if it has a `rejected`, or if the catalog would reject its saved report. Until then, admitting it, its comparison and its sheet get 409 `report_outdated`, before guests are considered. A host with no saved report gets `no_report` instead, and one that's admitted gets neither.
- An empty pool's baseline has no features and no limits, and no guest can start in it.
- The last admitted host can't be removed while guests run. It can be suspended, and the next host then has to offer all that the guests use.
- Guests belong to the pool. The service doesn't know which host each is on.
- A guest can start only with features of the baseline, and they can't change while it runs.
- A new catalog is refused if it would strand a running guest in the pool, or on the best possible host, which has every bit and each limit at its highest allowed value. The best host counts even if the pool isn't empty, so a `max` can't go below what a leaf in use needs.
- Hosts report a limit's values. Operators only name each limit, and may give it a `max`, above which a report is rejected.
- A lower limit refuses a host only if it costs a guest a feature. Guests list features, and not limit values.
- The highest leaf number hides a leaf only where an operator gives that leaf a `needs`, such as `max_leaf` of at least 7.
- An agent can send its report, or the service can ask for it, with the same checks.
- A mask has 32 bits, and is sent as `0x` and up to eight hex digits. A limit is from 0 to 4,294,967,295.
- A report may leave out a leaf, which counts as 0. It has to give every configured limit, and no other.
- A rejected report suspends an admitted host if it shows less than the saved one, whether or not a guest uses what went. That is, it lacks a saved bit of a leaf that's configured or that it gives, or has a lower value for a limit that both give. Otherwise the status stays, so a catalog change alone can't empty the pool.
- A rejected report is judged by the catalog of its time. If it leaves out a leaf that isn't configured, the saved bits count again once that leaf is restored.
- A malformed report, or an agent that fails, changes nothing.
- A rejection gives only the first 64 characters of an unknown leaf's or limit's name.
- A leaf that's added to the catalog counts as 0 until the host reports it, and so does a new limit for a host that's already admitted.
- A feature is a bit of a leaf. It can be called by its name or as `leaf:bit`, and renaming it doesn't change which bit a guest uses.
- Features that require each other stay or go together.
- A comparison lists every stranded guest, with how many features it would lose and the names of the first 32.
- The sheet puts a `'` before a name that looks like a number, such as `007` or `1:5`, but not before one that a spreadsheet may read as a date, such as `dec-01`.
- Collecting waits 10 s for the agent, sends no credential, and follows no redirect. Its answer may start with a byte-order mark, and is dropped with 409 if the host got another report, even a rejected one, or another address meanwhile.
- A host's key works until it's replaced or revoked or the host is removed, even if the operator who made it is removed. Someone who kept a copy can still suspend that host, or report features that it doesn't have.
- Adding an operator always needs the caller's own password, however new their session is. A wrong one counts toward the same limit on guessing as in `POST /password`.
- The name of a host, guest, leaf, feature or limit is 1 to 64 ASCII letters, digits, dots, dashes or underscores, and starts with a letter or a digit.
- There can be 1,000 hosts, 20,000 guests, 64 leaves, 64 limits and 1,000 dependencies. A request or an agent's answer can be 1 MiB.
