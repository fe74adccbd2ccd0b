# blocks
Assigns arrivals to weighted groups through shuffled blocks of varying size. See SPEC.md.
