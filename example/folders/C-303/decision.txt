The decision in case C-303.
