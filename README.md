# Client Site Publisher

Publishes a static website file by file, in link order. SPEC.md describes it.
