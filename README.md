# dbscan

Density clustering for points with many measurements. SPEC.md says what it will do.
