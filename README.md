# Feature switch prerequisites

An HTTP service on Postgres for feature switches that depend on other switches. SPEC.md is its brief.
