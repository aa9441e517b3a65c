# bcdmath

Logarithms, powers and trigonometry for a pocket calculator, computed on packed decimal digits by pseudo-division. A number's digits are never converted to binary. Every function runs on the same four sixteen-digit registers and a table of 37 constants, by shifts, additions and subtractions.

Add it with `stet add DIR local/bcdmath`, where DIR is this folder.

```stet
import local/bcdmath { Calculator, Number }

fn main() {
  var calculator = Calculator {}
  calculator.enter(Number.parse("2"))
  calculator.enter(Number.from_packed(0x9_5000000000_9_01) else panic("that's -0.5"))

  outcome = calculator.apply(:power)
  if outcome.flag is some(flag) {
    Console.print("{flag}")
  } else {
    // This prints "0.7071067812 in 157 additions".
    Console.print("{calculator.x} in {outcome.steps.additions} additions")
  }
}
```

## Using it
A `Number` has ten digits and an exponent from -99 to 99. `Number.parse` and `"{number}"` read and write it as text. `Number.from_packed` and `packed()` use fourteen packed digits: a sign, the ten digits, the exponent's sign and its two digits. A sign is 0 or 9, so -1.25e-7 is `0x9_1250000000_9_07`.

A `Calculator` stores `x`, `y` and an `angle_unit`, which is `:degrees`, `:radians` or `:grads`. `enter(number)` moves x to y and stores a new x. `apply(function)` replaces x with the answer, and `evaluate(function)` stores nothing.

| Function | Answer | Outside its domain |
|-|-|-|
| `:ln`, `:log10` | the logarithm of x | x ≤ 0 |
| `:exp`, `:exp10` | e^x, 10^x | |
| `:power` | y^x | y = 0 and x ≤ 0, or y < 0 and x isn't whole |
| `:tan` | the tangent of x | odd multiples of 90 degrees, or of 100 grads |
| `:atan` | the angle whose tangent is x | |
| `:sin`, `:cos` | the sine or cosine of x | |
| `:asin` | the angle from -90 to 90 degrees (-100 to 100 grads) whose sine is x | x < -1 or x > 1 |
| `:acos` | the angle from 0 to 180 degrees (200 grads) whose cosine is x | x < -1 or x > 1 |

Both calls return an `Outcome`:
- `flag` is none, `:domain`, `:overflow` or `:underflow`.
- `value` is the rounded answer. It's none after the two errors, `:domain` and `:overflow`, and zero after `:underflow`.
- `steps.additions` counts the additions and subtractions. `steps.uses[j]` counts the uses of the factor 1 + 10^-j, or of the rotation by atan(10^-j).

## Whole powers
When x is whole, a power that's exactly halfway between two ten-digit numbers rounds away from zero, so 1.05^5 = 1.2762815625 is 1.276281563. When x isn't whole, an exact half may go to either neighbor: 1.1025^2.5 has the same true value, and gives 1.276281562.

A power is *short* if x is whole, neither operand is 0, and |x| times the number of y's significant digits is at most 15, where a leading 1 counts as half a digit. So 2^15, 1.05^6 and 1.5^-10 are short, and so is every half with a whole x. A power's steps depend on which kind it is:
- A short power is multiplied out exactly, so its `uses` are all 0. Its `additions` are those of |x| - 1 multiplications, each of which takes as many as y's digits add up to, then those of a division if x is negative, and one more if it rounds up. For 1.05^5 that's 4 × 6 + 1.
- Any other is worked out as e^(x ln |y|), unless an operand is 0, and its `uses` are the logarithm's and the exponential's together.

## Sines, cosines and their inverses
These four keys use the tangent's or the arctangent's rotations, and a square root. Their `uses` count just the rotations, which make up the angle to the nearest axis. In radians, an x under 1 isn't reduced, so its sine's or cosine's rotations make up x itself. Their `additions` count all of the work:
- `:sin` and `:cos` reduce the angle as `:tan` does, find its tangent or cotangent t, and work out 1 / √(1 + t²). Their `uses` are the same as the tangent's. On an axis, as for the sine of 90 degrees, there's only the reduction.
- `:asin` and `:acos` work out √((1 - x)(1 + x)), divide it into x or x into it, and take the arctangent of that. At -1, 0 and 1 they skip all three, and a domain error takes no steps.

A square root takes 33 additions, and twice as many more as its fourteen digits add up to.

## Grads
There are 100 grads to a right angle. `:sin`, `:cos` and `:tan` turn grads into degrees exactly, with an eleventh digit if that takes one, and go on as for degrees. So they have the steps of the same angle in degrees, and one more addition. `:asin`, `:acos` and `:atan` find the angle in radians, and multiply it by 200/π before it's rounded.

## The demo
demo/main.stet is a calculator whose keys are its arguments. The keys `degrees`, `radians` and `grads` choose the unit.

    $ stet build demo/main.stet -o tmp/demo
    $ tmp/demo 2.4442 ln 36000045 tan -1 log10
    2.4442     2.4442
    ln         0.893717871       13 additions, factors used 1 2 1 0 0 0 0 0 0 0 0 0 0 0
    36000045   36000045
    tan        1                 227 additions, factors used 0 7 8 7 7 2 0 0 0 0 0 0 0 0
    -1         -1
    log10      -1                outside the function's domain

2.4442 is 2 × 1.1 × 1.1 × 1.01, so its logarithm is the sum of those factors' table entries. core/pseudo.stet has the method.

bench/main.stet times each function. On one Xeon core a call took from 0.4 µs for `:exp` to 1.3 µs for `:power`, which averages 280 additions. Sines, cosines and their inverses take about 1.4 times as long as a power.

## What's proved
These hold for every argument. bcdmath.stet and core/number.stet have the claims about what a caller gets.

The proofs don't say that an answer is near its true value, except for short powers and the zeros named below. Nor do they say that it has the right sign, except for powers and arccosines. Those are only tested.

Safety:
- Nothing in the package panics, including reading and writing numbers. No register overflows or is added with a digit above 9, and nothing divides by zero.
- No key loops forever or allocates memory.
- `steps.additions` is at most 1,500 for `:sin`, `:cos`, `:asin` and `:acos`, and at most 700 for the other seven. That it counts all of a key's additions is only tested.

Operands and errors:
- `enter` moves x to y, stores the new x and keeps the angle unit.
- An error leaves x, y and the angle unit as they were. Otherwise `apply` changes only x, to the value that it returns.
- `:domain` is flagged for just the arguments in the table above.
- `packed()` has the layout above. `from_packed` gives back the number that was packed, and refuses every other word.

Angles. Where two answers are called the same or opposite, they have the same digits and the same flag, whatever the angles' signs and sizes. Their steps may differ.
- In degrees and grads, an angle is reduced to between 0 and 45 degrees exactly. Adding full turns, or giving the same angle in the other of those two units, leaves its sine, cosine and tangent the same.
- In degrees, sin a = cos(90 - a) = sin(180 - a), and cos(180 - a) = -cos a. So it is in grads, with 100 and 200.
- In every unit, sin(-a) = -sin a, cos(-a) = cos a, and asin(-x) = -asin x.
- Any chain of those three rules holds too, even with one angle in degrees and the other in grads.
- A sine or cosine is never an error, and never more than 1 in size. In degrees or grads, one that's truly zero is 0, with no flag.
- An arcsine or arccosine is an error just when x is more than 1 in size. An arcsine is at most 90 degrees, 1.570796327 radians or 100 grads in size, and an arccosine is from 0 to 180 degrees, 3.141592654 radians or 200 grads.
- `:ln`, `:log10`, `:exp`, `:exp10` and `:power` ignore the unit: even their steps are the same in all three.

Powers:
- A power that isn't zero is negative just when y is negative and x is odd.
- Every short power is its true value correctly rounded, and is flagged just when that's out of range.
- That covers every power with a whole x that's exactly halfway, which rounds away from zero.

The arithmetic that the keys are built from:
- A sum or difference of packed digits is exact, and a product or quotient is the exact one, cut off to fit its register. A square root, which is taken of a register's first fourteen or fifteen digits, falls short by less than a unit in its fourteenth digit.
- Rounding a register gives the nearest ten digits, with a half going away from zero, and flags `:overflow` or `:underflow` just when that's out of range. But the register may not hold the true value exactly, so except in a short power, a true value at or very near halfway may go either way.

`stet add` proves again that nothing panics, which can take a minute. Your own program can then say `must not panic`. slow/importer.sh tries that, and isn't run by `stet test`.

## What's only tested
- The common logarithm of a power of ten is exact. The test tries all 199 of them.
- An answer is within 0.51 of a unit in its last digit, or 0.53 for `:power`, where perfect rounding would be 0.5. So an answer that fits in ten digits is exact. The tests compare each function with a power series to 160 places, near zero and one and out to the ends of the range. In 32 million cases of each function, checked once against 113-bit floats, the worst errors were under 0.505, and 0.52 for `:power`. For sines and cosines that check had 28 million cases, and another 346,000 with huge angles were checked to 140 digits. In grads, 5 million cases of each of the six keys had a worst error of 0.502.
- A logarithm, exponential, sine, cosine, tangent, arcsine or arctangent has the right sign. For a sine or cosine in radians that depends on counting its half turns, so the tests try every exponent.
- Every digit of all 37 constants matches a power series.
- `steps.additions` is the number of additions and subtractions that were done, even if there's a flag. The compiler checks that each goes through a method that counts it, but that the total reaches the caller is only tested.
- The factors or rotations in `steps.uses` make up the argument, and the steps of powers, sines, cosines and their inverses are as described above.
- `:overflow` and `:underflow` are flagged just when the true value rounds to something out of range, within the same tolerance. Every key is tried with both signs, all sizes and all three angle units.
- An arctangent is at most a right angle in size.
- `Number.parse` gives the number that the text says, or refuses it, and `"{number}"` writes text that reads back as the same number.
