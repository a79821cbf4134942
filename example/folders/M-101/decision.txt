The decision in case M-101.
