# postpass
A package that runs handlers after each downlink pass. SPEC.md describes it.
