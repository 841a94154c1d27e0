# walks

Breadth-first, depth-first and iterative-deepening walks over any successor function. SPEC.md says
what's being built.
