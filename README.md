# Segments Without Pages

A simulated segmented memory, as a package for Stet programs. SPEC.md describes it.
