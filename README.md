# Gravel Haul Tickets

An HTTP service on Postgres that pairs quarry tickets with roadside receipts, and pays truckers by
load and distance. SPEC.md has the brief, and NOTES.md the rules.
