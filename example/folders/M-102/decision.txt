The decision in case M-102.
