The decision in case C-301.
