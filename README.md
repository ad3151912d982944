# Committed Download Traffic

An HTTP service on Postgres that checks a podcast network's hosting bills against its minimum
purchase commitments. SPEC.md describes it, and NOTES.md has its rules.
