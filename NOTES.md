# Notes

## Open questions
None.

## Rules that must always hold
1. The digits that I see are right: an answer is the true value rounded to ten digits, even near zero and one. Only a value at or very near halfway may go to the other neighbor, so an answer is within 0.51 of a unit in its last digit, or 0.53 for a power, also at the ends of the range.
2. The common logarithm of a power of ten is exact.
3. Adding full turns to an angle in degrees or grads never changes an answer.
4. An argument outside a function's domain gives an error, and no other argument gives that error.
5. An error leaves my stored operands as they were.
6. No argument crashes or hangs my calculator, and no function needs a heap.
7. The step counts are the work that was really done for my key, whatever its flag.
8. A negative number's power is negative just when x is odd.
9. A whole power that's exactly halfway always rounds away from zero, for either sign of y or x, and wherever y's point is.
10. No other answer is made less accurate for the sake of those halves. A power that's multiplied out is always correctly rounded.
11. Sines and cosines that are equal or opposite in geometry show the same digits and the same flag, whatever the angles' signs and sizes, and even very near halfway. In degrees, full turns change neither, sin a = cos(90 - a) = sin(180 - a), and cos(180 - a) = -cos a. So it is in grads, with 100 and 200, and an angle has the same sine and cosine in grads as in degrees. In every unit, sin(-a) = -sin a, cos(-a) = cos a, and asin(-x) = -asin x. The steps may differ.
12. The arcsine and arccosine give an error just when x is more than 1 in size. A sine or cosine never is, and never gives an error.
13. A key that has nothing to do with angles gives the same value, flag and steps in all three units.

## Other rules
- A number has ten digits and an exponent from -99 to 99. The four registers stay at sixteen digits, and aren't to be widened for the sake of near halves.
- "Logarithms, powers and tangents" means ln, log10, e^x, 10^x, y^x, tan and atan, and the owner has added sin, cos, asin and acos. There's no four-function arithmetic.
- A grad is exactly nine tenths of a degree. So the tangent of an odd multiple of 100 grads is a domain error, and an angle has the same tangent in both units.
- An arcsine or arctangent is from -90 to 90 degrees, or -100 to 100 grads, and an arccosine is from 0 to 180 degrees, or 200 grads. In radians the ends are rounded like any answer, so acos -1 is 3.141592654, which is just over π.
- A true zero, such as the sine of 180 degrees or 200 grads, is 0 with no flag. Only an answer that isn't zero can underflow.
- sin, cos, asin and acos take at most 1,500 additions, and the other keys at most 700. The table may have at most 40 constants.
- "Never converting to binary" covers a number's digits. Exponents and counts may be machine integers, and that includes how many factors a short power has.
- 0^0 is an error.
- With an x that isn't whole, a power that's exactly halfway may go to either neighbor.
- Rounding comes before the range is checked, so a value that rounds up to 1e-99 isn't an underflow, and one that rounds up to 1e100 is an overflow. Very near halfway, that may go either way too: 68.874^54.40532701 = 9.99999999951e99 gives 9.999999999e99, with no flag.
- There's no negative zero. "-0" reads as 0, and a negative answer that underflows is 0.
- Text with more than ten significant digits, or out of range, is refused and not rounded. So is text with spaces around it.
- A packed word that isn't in normal form is refused: a leading 0 digit, a digit above 9, or a minus sign on a zero or on a zero exponent.
- A number is written without an exponent from 0.0001 to 9999999999, and always without zeros at the end of its fraction.
- `:power` leaves y as it was, and a new calculator is in degrees. Choosing a unit changes neither x nor y, and the unit stays until another is chosen.
- A tangent can use its first rotation ten times, as for 0.09999999999 radians, so a count isn't always one digit.
- After an error, the steps are those that were taken before it was found.
