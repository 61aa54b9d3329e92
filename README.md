# Candidate Filing Order Portal

An HTTP service on Postgres, where a county election office sets the order of each contest's ballot
by public lot. SPEC.md describes it, and NOTES.md has its rules.
