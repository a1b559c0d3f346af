# counters
Keyed counters that replicas raise, lower and reset independently, and that converge.
