# substitution

Answers questions about enormous sequences that are grown by replacing symbols, without writing them
out. SPEC.md says what it will do, and NOTES.md has the rules that it keeps.
