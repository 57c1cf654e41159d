# Invented Script Puzzle Checker

Finds the recurring stroke shapes inside an invented script's symbols, and checks whether a puzzle's
examples give enough evidence for their meanings.
