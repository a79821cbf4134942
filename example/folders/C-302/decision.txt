The decision in case C-302.
