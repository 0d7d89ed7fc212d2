# Mind the Fern

A word duel between time travelers, for the terminal. SPEC.md describes it.
