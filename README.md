# When to Open the Shutters

A cooling panel for a house without air conditioning. SPEC.md describes it.
