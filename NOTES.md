# Notes

## Open questions
SPEC.md is a brief, so these were decided here.
- **Should a power that's exactly halfway round away from zero?** Here it may go either way, and about 99 in 100 go toward zero. So 1.05^5 = 1.2762815625 is shown as 1.276281562, where a person would write 1.276281563. The point's place can matter too: 0.505^4 ends in 062, and 0.000505^4 in 063. The alternative is to work out whole powers by repeated multiplication, which is more code and isn't pseudo-division.
- **Is it enough to be within about half a unit?** A value that's within 0.03 of a unit of halfway may go to the other neighbor, as about 3 powers in 1,000 do, and 1 exponential in 1,000. So e^-4.99e-11 = 0.9999999999501 is shown as 0.9999999999, and not as 1. Wider registers would make that rarer.
- **How many digits?** Ten, with exponents from -99 to 99, as on most pocket calculators. That leaves six guard digits in a 64-bit register.
- **Which functions?** "Logarithms, powers and tangents" is read as ln, log10, e^x, 10^x, y^x, tan and atan. There's no sine, cosine or four-function arithmetic.
- **Does "never converting to binary" cover exponents?** It's read as covering a number's digits. Exponents and counts are small machine integers, since they say how far to shift and how often to add.
- **Is 0^0 an error?** Here it is. Some calculators give 1.

## Rules that must always hold
1. The digits that I see are right: an answer is the true value rounded to ten digits, even near zero and one. Only a value that's very nearly halfway may go to the other neighbor.
2. The common logarithm of a power of ten is exact.
3. Adding full turns to an angle in degrees never changes an answer.
4. An argument outside a function's domain gives an error, and no other argument gives that error.
5. An error leaves my stored operands as they were.
6. No argument crashes or hangs my calculator, and no function needs a heap.
7. The step counts are the work that was really done for my key, whatever its flag.
8. A negative number's power is negative just when x is odd.

## Other rules
- Rounding comes before the range is checked, so a value that rounds up to 1e-99 isn't an underflow, and one that rounds up to 1e100 is an overflow. Very near halfway, that may go either way too: 68.874^54.40532701 = 9.99999999951e99 gives 9.999999999e99, with no flag.
- There's no negative zero. "-0" reads as 0, and a negative answer that underflows is 0.
- Text with more than ten significant digits, or out of range, is refused and not rounded. So is text with spaces around it.
- A packed word that isn't in normal form is refused: a leading 0 digit, a digit above 9, or a minus sign on a zero or on a zero exponent.
- A number is written without an exponent from 0.0001 to 9999999999, and always without zeros at the end of its fraction.
- `:power` leaves y as it was, and a new calculator is in degrees.
- A tangent can use its first rotation ten times, as for 0.09999999999 radians, so a count isn't always one digit.
- The factor counts of `:power` are those of its logarithm and its exponential, added together. After an error, the steps are those that were taken before it was found.
