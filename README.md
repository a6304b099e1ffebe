# Volleyball flight splitter
A library for C++ that divides noisy ball positions into flights and touches. SPEC.md has the brief, and NOTES.md the rules.
