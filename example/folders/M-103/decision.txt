The decision in case M-103.
