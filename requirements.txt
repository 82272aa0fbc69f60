# The old reader uses only Python's standard library.
# files: python/join_notes.py
