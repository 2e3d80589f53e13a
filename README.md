# Cooling off between clients

An HTTP service on Postgres that keeps workshop leaders away from a recent client's competitors. SPEC.md describes it, and NOTES.md has its rules.
