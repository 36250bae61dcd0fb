#!/usr/bin/env python3
"""Checks that no query on courses has been left out of the proofs in src/privacy.stet."""
from built_server import SOURCE, course_queries

proofs = (SOURCE / "privacy.stet").read_text()
queries = [f"{module}.{name}" for module, name, _ in course_queries()]
left_out = [query for query in queries if f"{query}(" not in proofs]
assert queries and not left_out, f"Add these to Query in src/privacy.stet: {left_out}"
