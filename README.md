# Today's Channel Through the Sandbars

A TCP server that collects riverboats' soundings and shore gauges' levels, and finds the deepest
recently measured way between two landings. SPEC.md is the brief, and NOTES.md has the rules.
