# Harbor Benchmark Loops

Checks a network of measured height differences. SPEC.md says what it's for.
