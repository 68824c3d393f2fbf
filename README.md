# daylight

Checks a proposed building against the daylight planes that rise from its lot's boundaries.
