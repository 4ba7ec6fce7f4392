# The tutor uses only Python's standard library.
