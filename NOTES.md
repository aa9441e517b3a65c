# Notes

## Open questions
None.

## Rules that must always hold
1. The digits that I see are right: an answer is the true value rounded to ten digits, even near zero and one. Only a value at or very near halfway may go to the other neighbor, so an answer is within 0.51 of a unit in its last digit, or 0.53 for a power, also at the ends of the range.
2. The common logarithm of a power of ten is exact.
3. Adding full turns to an angle in degrees never changes an answer.
4. An argument outside a function's domain gives an error, and no other argument gives that error.
5. An error leaves my stored operands as they were.
6. No argument crashes or hangs my calculator, and no function needs a heap.
7. The step counts are the work that was really done for my key, whatever its flag.
8. A negative number's power is negative just when x is odd.
9. A whole power that's exactly halfway always rounds away from zero, for either sign of y or x, and wherever y's point is.
10. No other answer is made less accurate for the sake of those halves. A power that's multiplied out is always correctly rounded.

## Other rules
- A number has ten digits and an exponent from -99 to 99. The four registers stay at sixteen digits, and aren't to be widened for the sake of near halves.
- "Logarithms, powers and tangents" means ln, log10, e^x, 10^x, y^x, tan and atan. There's no sine, cosine or four-function arithmetic.
- "Never converting to binary" covers a number's digits. Exponents and counts may be machine integers, and that includes how many factors a short power has.
- 0^0 is an error.
- With an x that isn't whole, a power that's exactly halfway may go to either neighbor.
- Rounding comes before the range is checked, so a value that rounds up to 1e-99 isn't an underflow, and one that rounds up to 1e100 is an overflow. Very near halfway, that may go either way too: 68.874^54.40532701 = 9.99999999951e99 gives 9.999999999e99, with no flag.
- There's no negative zero. "-0" reads as 0, and a negative answer that underflows is 0.
- Text with more than ten significant digits, or out of range, is refused and not rounded. So is text with spaces around it.
- A packed word that isn't in normal form is refused: a leading 0 digit, a digit above 9, or a minus sign on a zero or on a zero exponent.
- A number is written without an exponent from 0.0001 to 9999999999, and always without zeros at the end of its fraction.
- `:power` leaves y as it was, and a new calculator is in degrees.
- A tangent can use its first rotation ten times, as for 0.09999999999 radians, so a count isn't always one digit.
- After an error, the steps are those that were taken before it was found.
