# poemfit

Fits a spatial poem to a narrower page, and keeps its shape. SPEC.md is the brief.
