# Uniform Cutting Layouts

A TCP server that nests garment pieces on cloth. SPEC.md has the brief, and NOTES.md has the rules.
