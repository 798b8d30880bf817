# Stocking a carp pond

A command that chooses the mix of carp for a pond. SPEC.md has the brief.
