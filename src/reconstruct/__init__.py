"""Works out the values in Python code from its syntax tree, without running any of it."""
