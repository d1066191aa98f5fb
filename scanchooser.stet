// Chooses a research radar's next sweep.
