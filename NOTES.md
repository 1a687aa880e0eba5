# Notes

## Open questions about the spec
- **What if a host that's already admitted reports fewer features,** as after a microcode update? Turning the report away would leave the baseline promising a feature that the host no longer has. So the report is saved, and if a running guest would lose a feature, the host is suspended from the pool.
- **Does a lower limit refuse a host?** Only if it costs a guest a feature. Guests list features, and not limit values.
- **Does the highest leaf number hide the leaves above it?** The spec doesn't say that it does, so only where an operator gives a leaf a `needs`, such as `max_leaf` of at least 7.
- **Do operators set a limit's value?** Hosts report the values, and the baseline has the lowest. Operators name each limit, and may give it a `max`, above which a report is rejected.
- **Do agents send reports, or does the service ask for them?** The spec suggests both, and both work, with the same checks.

## Rules that must always hold
1. No running guest is stranded: every host in the pool has every feature that any running guest uses.
2. A host is refused exactly when the baseline that it would give lacks a feature that a running guest uses, and a refusal changes nothing.
3. The baseline has every feature that all admitted hosts have and whose prerequisites it also has, and no others.
4. Each limit in the baseline is the lowest value among the admitted hosts.
5. A report with a leaf outside the configured set is rejected whole.
6. An agent can report only for its own host, and only operators can do anything else.
7. A change that was acknowledged survives a crash.
