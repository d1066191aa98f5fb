# Storm Radar Scan Chooser
A library, called from C++, that chooses a research radar's next sweep. SPEC.md describes it.
