# Perfume Bottle Profile

A full-screen terminal program for shaping a perfume bottle. SPEC.md says what it's for.
