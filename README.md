# bcdmath

Logarithms, powers and tangents for a pocket calculator, computed on packed decimal digits by pseudo-division.
