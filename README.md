# recurring

A Stet package that decides when a recurring job starts. SPEC.md describes it.
