# Notes

## Rules that must always hold
1. No running guest or held model is stranded: every host in the pool has every feature, and at least every limit, of each. So does the baseline, unless the pool is empty.
2. A host joins the pool, or returns to it from maintenance, only if its latest well-formed report was accepted and fits the current catalog. Such a host is refused exactly when the baseline that it would give would strand a running guest or a held model, and a refusal changes nothing.
3. The baseline has every feature that all admitted hosts have and whose prerequisites it also has, and no others. Each of its limits is the lowest among those hosts.
4. A report with a leaf outside the configured set, or with an unknown top-level field, is rejected whole.
5. No admitted host is counted as having a bit, or a limit's value, that its latest well-formed report shows it has lost, even if that report was rejected. A report is well formed whatever unknown top-level fields it has.
6. An agent can report only for its own host, and only operators can do anything else.
7. A change that was acknowledged survives a crash, and so does a rejection that was answered with 422.
8. No catalog is saved under which no possible host could run the running guests and the held models, or that moves the name of a bit that one of them has to another bit.
9. A running guest's bits and limits never change, nor do a model's. A guest that was started on a model has exactly that model's.
10. Only an operator starts or ends a host's maintenance, and no report, catalog or restart does. Meanwhile, the baseline is just what it would be had that host been removed.
11. No write reads every host's or guest's features and limits, except to list the guests in a refusal. Writes wait for each other, and one may be sent for every host or guest at once.

## Other rules

### Reports
- A report may leave out a leaf, which counts as 0. It has to give every configured limit, and no other.
- A rejected report gets 422, and the host's `rejected` has its `error`, `field` and time (`at`) until a report is accepted. It suspends an admitted host exactly when it shows less than the saved one, whether or not a guest uses what went. That is, it lacks a saved bit of a leaf that's configured at the time or that it gives, or has a lower value for a limit that both give. The saved bits of any other leaf count again once that leaf is restored.
- The first reason to reject a report is `unknown_field`, whose `field` is the first such, and the next is `unknown_leaf`. Unknown fields can have any JSON value, even null, and their names may repeat.
- A report that fits the catalog is saved even if its host has lost features. It suspends an admitted host exactly when a running guest or a held model would otherwise be stranded, and changes no other status.
- A malformed report, or an agent that fails, isn't recorded as a rejection.
- An agent is told only its host's status, and nothing about guests or models, though a suspension by an accepted report implies that one of them needs what went.
- Collecting waits 10 s for the agent, sends no credential, and follows no redirect. Its answer may start with a byte-order mark, and is dropped with 409 if the host got another report, even a rejected one, or another address meanwhile.

### Hosts
- A host that isn't admitted has to report again if it has a `rejected`, or if the catalog would reject its saved report, even if that was so before its maintenance began. Until then, admitting it, putting it back and comparing it get 409 `report_outdated`, before guests and models are considered. A host with no saved report gets `no_report` instead.
- Only an admitted host can be taken out for maintenance, and a candidate or a suspended one gets 409 `not_admitted`. It keeps its key, its address and its report, can still report, and gets 200 if it's taken out again. Admitting it gets 409 `in_maintenance` before anything else is considered, and putting back any other host gets 409 `not_in_maintenance`. Nothing keeps new guests within what it can run.
- While guests run, removing or taking out the last admitted host gets 409 `last_host`. It can still be suspended, and a held model doesn't keep it from leaving. The next host has to offer all that the guests and held models use.
- A host or a catalog is refused with 409 `would_strand_guests` if any guest would be stranded, and with `would_strand_models` if only held models would.
- A comparison lists every stranded guest and held model, with how many features it would lose, the names of the first 32, and the names of all the limits that would be too low.
- The sheet has the verdict, and then a row for each limit, each leaf, each feature of those leaves that the baseline or the host has, and each stranded guest and model. It puts a `'` before a name that looks like a number, such as `007` or `1:5`, but not before one that may be read as a date, such as `dec-01`.

### Guests and models
- Guests belong to the pool. The service doesn't know which host each is on.
- What's *on offer* is the baseline that the pool would have if the best possible host joined, with every bit and each limit at its highest allowed value. `from_baseline`: true copies it. Starting a guest or holding a model that isn't within it gets 409 `not_in_baseline`, with the `features` and `limits` that fall short.
- An empty pool's baseline has no features and no limits. No guest can start in it and no model can be copied from it, but one can be held.
- A limit that a guest or a model doesn't give counts as 0. In a new one, a field that's null counts as left out, and so does `from_baseline`: false.
- A model that isn't held may ask for more than is on offer, and blocks nothing.
- A guest can always be stopped, and a model released. Deleting a model, held or not, gets 409 `in_use` only while a guest that was started on it runs.
- A host is in a model's `blocked_by` if it's admitted and the baseline of that host alone would fall short of the model. A lowered `max` or a full quota of guests can make a model unavailable though no host blocks it.

### The catalog
- A valid catalog is refused as stranding if a running guest or a held model wouldn't be within what's on offer under it, so a `max` can't go below their limits or below what a leaf of theirs needs. Otherwise, one that moves the name of a bit that they have gets 409 `feature_in_use`, with just those names in `features`. A bit that their features only require doesn't count. Both refusals list the `guests` and `models` concerned, and each list is in order of name.
- Guests and models keep their bits, whatever becomes of the names. A bit in use can be renamed or lose its name, so a name can be moved in two steps. Nothing then keeps the new bit in the pool for them.
- A leaf that's added counts as 0 until a host reports it, and so does a new limit for a host that's already admitted. A limit that's dropped counts as 0 too.
- The highest leaf number hides a leaf only if that leaf has a `needs`.
- Features that require each other stay or go together.

### Keys and operators
- Ten minutes after logging in, an operator has to send their `password` to make a key.
- A host's key works until it's replaced or revoked or the host is removed, even if the operator who made it is removed. Someone who kept a copy can still suspend that host, or report features that it doesn't have.
- Adding an operator needs the caller's own password, however new their session is. A wrong one counts toward the same limit on guessing as in `POST /password`.

### Names and sizes
- The name of a host, guest, model, leaf, feature or limit is 1 to 64 ASCII letters, digits, dots, dashes or underscores, and starts with a letter or a digit. A new host, guest or model whose name is in use gets 409 `taken`.
- A rejection gives only the first 64 characters of an unknown field's, leaf's or limit's name, and so does `unknown_limit` for a guest or a model.
- A mask is sent as `0x` and up to eight hex digits. A limit is from 0 to 4,294,967,295.
- There can be 1,000 hosts, 20,000 guests, 100 models, 64 leaves, 64 limits and 1,000 dependencies. A request or an agent's answer can be 1 MiB.
