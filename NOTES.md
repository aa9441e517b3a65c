# Notes

## Open questions
None.

## Rules that must always hold
1. The digits that I see are right: an answer is the true value rounded to ten digits, even near zero and one. Only a value at or very near halfway may go to the other neighbor, so an answer is within 0.51 of a unit in its last digit, or 0.53 for a power, also at the ends of the range.
2. The common logarithm of a power of ten is exact.
3. Answers that are equal or opposite in geometry show the same digits and the same flag, whatever the angles' signs and sizes, and even very near halfway. The steps may differ.
   - In degrees and grads, full turns never change an answer, and an angle has the same sine, cosine and tangent in both units.
   - In degrees, sin a = cos(90 - a) = sin(180 - a), and cos(180 - a) = -cos a. So it is in grads, with 100 and 200.
   - In every unit, sin(-a) = -sin a, cos(-a) = cos a, and asin(-x) = -asin x.
4. An argument outside a function's domain gives an error, and no other argument gives that error. For the arcsine and arccosine, that's just an x that's more than 1 in size. A sine or cosine is never that large, and never gives an error.
5. An error leaves my stored operands as they were.
6. No argument crashes or hangs my calculator, and no function needs a heap.
7. The step counts are the work that was really done for my key, whatever its flag.
8. A negative number's power is negative just when x is odd.
9. A power that's multiplied out is always correctly rounded. That includes every whole power that's exactly halfway, which rounds away from zero, for either sign of y or x, and wherever y's point is.
10. A key that has nothing to do with angles gives the same value, flag and steps in all three units.

## Other rules
- The four registers have sixteen digits, and aren't to be widened for the sake of near halves. The table may have at most 40 constants.
- "Never converting to binary" covers a number's digits. Exponents and counts may be machine integers, and that includes how many factors a short power has.
- Rounding comes before the range is checked, so a value that rounds up to 1e-99 isn't an underflow, and one that rounds up to 1e100 is an overflow. Very near halfway, that may go either way too: 68.874^54.40532701 = 9.99999999951e99 gives 9.999999999e99, with no flag.
- Very near halfway, `:exp10` and a `:power` of 10 may differ in the last digit, as they do for x = 0.09958.
- In radians, the ends of an inverse's range are rounded like any answer. So acos -1 is 3.141592654, which is just over π. And atan 1e10 is 1.570796327, which is just over π/2, so its tangent is negative.
- There's no negative zero. "-0" reads as 0, and a negative answer that underflows is 0.
- Text with more than ten significant digits, or out of range, is refused and not rounded. So is text with spaces around it.
- A packed word that isn't in normal form is refused: a leading 0 digit, a digit above 9, or a minus sign on a zero or on a zero exponent.
- A number is written without an exponent from 0.0001 to 9999999999, and always without zeros at the end of its fraction.
- A tangent can use its first rotation ten times, as for 0.09999999999 radians, so a count isn't always one digit.
- `:exp10` of a negative whole number is exact, but it uses factors, since 10^-16 is worked out as 10 × 10^-17.
- After an error, the steps are those that were taken before it was found.
