# orphans
Keeps track of which nodes are still reachable from a set of roots as references change, and reports
the ones that become stranded, even when they form loops.
