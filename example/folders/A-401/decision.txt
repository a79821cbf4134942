The decision in case A-401.
