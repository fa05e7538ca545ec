# standby

A Stet library, called from Go, that chooses the sites where patrol vans should wait. SPEC.md has the brief, and NOTES.md the rules.
