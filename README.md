# The Bell Under the Lake

A hidden-movement game for players with a plain line-by-line TCP client. SPEC.md describes it.
