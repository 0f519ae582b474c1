# Leadlight

A stained glass pattern maker for the terminal. SPEC.md says what it is to do.
