# interiors

A Stet package that reconstructs a grid from totals measured along straight rays. SPEC.md describes it.
