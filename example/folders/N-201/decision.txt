The decision in case N-201.
