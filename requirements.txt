# src/fods.py needs only Python's standard library.
