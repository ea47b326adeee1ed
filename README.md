# Which Plan Pays First

Orders a family's overlapping health plans by supplied coordination rules. SPEC.md has the brief, and NOTES.md the rules that must always hold.
