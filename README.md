# peaksearch

A Stet package that searches libraries of peak lists. SPEC.md says what it's for.
