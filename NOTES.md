# Notes

## Open questions
SPEC.md is a brief, so these were decided here.
- **How many digits?** Ten, with exponents from -99 to 99, as on most pocket calculators. That leaves six guard digits in a 64-bit register.
- **Which functions?** "Logarithms, powers and tangents" is read as ln, log10, e^x, 10^x, y^x, tan and atan. There's no sine, cosine or four-function arithmetic.
- **Does "never converting to binary" cover exponents?** It's read as covering a number's digits. Exponents and counts are small machine integers, since they say how far to shift and how often to add.
- **Is 0^0 an error?** Here it is. Some calculators give 1.

## Rules that must always hold
1. The digits that I see are right: an answer is the true value rounded to ten digits, even near zero and one. Only a value that's very nearly halfway may go to the other neighbor.
2. The common logarithm of a power of ten is exact.
3. Adding full turns to an angle in degrees never changes an answer.
4. An argument outside a function's domain gives an error, and no other argument gives that error.
5. An error leaves my stored operands as they were.
6. No argument crashes or hangs my calculator, and no function needs a heap.
