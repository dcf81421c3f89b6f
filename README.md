# Invisible Character Inspector

A support reply editor for the terminal. It exposes hidden marks and lookalike letters in pasted
text, and explains why two names that look the same don't match.
