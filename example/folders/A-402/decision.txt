The decision in case A-402.
