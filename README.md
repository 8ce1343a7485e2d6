# Small Group Explorer

A full-screen terminal program for exploring the subgroups of a small group of permutations.
