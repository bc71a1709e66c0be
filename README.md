# Integrals with an error budget

A library for C programs, written in Stet. SPEC.md says what it is for.
