# heard
A Stet package that folds timed contacts into a table of how recently each member could have been influenced by each other. SPEC.md describes it.
