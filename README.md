# changefeed

A storage engine with a feed of its committed changes. SPEC.md describes it.
