# budgets

Gives each class of work a time budget per period. SPEC.md describes it.
