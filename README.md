# Cracked Ice Lattice

Designs a Chinese ice-ray lattice for a convex window frame.
