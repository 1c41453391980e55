# Joint Block Change Desk

An HTTP service on Postgres, where every contact of a jointly held address block has to approve a change before it applies. SPEC.md describes it, and NOTES.md has its rules.
