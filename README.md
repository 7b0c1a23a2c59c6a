# peaks

Finds peaks and valleys in any scored sequence. SPEC.md says what it has to do.
