# makegood

A library that values the faults in a prepaid newspaper ad, and a small command that drives it.
So far it splits the package price among the placements.
