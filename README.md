# Migration Pool CPU Baseline

An HTTP service that works out which CPU features every host of a migration pool has, and refuses a host that would strand a running guest.
