# bcdmath

This package gives a pocket calculator its scientific keys: logarithms, powers and trigonometry. It works directly on packed decimal digits, and never converts them to binary. Every key runs on the same four sixteen-digit registers and a table of 37 constants, by shifts, additions and subtractions. It has no keys for adding, subtracting, multiplying or dividing.

An answer is the true value rounded to ten digits, except that a value at or very near halfway may go to either neighbor. So an answer is within 0.51 of a unit in its last digit, or 0.53 for a power. That accuracy is tested. It's proved that no key crashes or hangs, and that an error leaves your operands as they were. [What's proved](#whats-proved) and [What's only tested](#whats-only-tested) have the full lists.

## A first example
In your own project, run `stet add DIR local/bcdmath`, where DIR is this folder. This program then prints 0.6931471806, which is the natural logarithm of 2.

```stet
import local/bcdmath { Calculator, Number }

fn main() {
  var calculator = Calculator {}
  calculator.enter(Number.parse("2"))
  _ = calculator.apply(:ln)
  Console.print("{calculator.x}")
}
```

## The demo
demo/main.stet is a calculator whose keys are its arguments. After each key it prints the number on display, and for a function, the work that it took. The keys `degrees`, `radians` and `grads` choose the unit for angles.

    $ stet build demo/main.stet -o tmp/demo
    $ tmp/demo 2.4442 ln 36000045 tan -1 log10
    2.4442     2.4442
    ln         0.893717871       13 additions, factors used 1 2 1 0 0 0 0 0 0 0 0 0 0 0
    36000045   36000045
    tan        1                 227 additions, factors used 0 7 8 7 7 2 0 0 0 0 0 0 0 0
    -1         -1
    log10      -1                outside the function's domain

The method is called pseudo-division. It finds that 2.4442 is 2 × 1.1 × 1.1 × 1.01, and adds up those factors' logarithms from the table.

## Using the calculator
A `Calculator` stores two numbers. `x` is the one on display, and `y` is the one that was on display when `enter` was last called. Only a power uses y.
- `enter(number)` moves x to y, and stores a new x.
- `apply(function)` replaces x with the function's answer, and leaves y as it was.
- `evaluate(function)` works out the same answer, and stores nothing.
- `angle_unit` is `:degrees`, `:radians` or `:grads`. A grad is exactly nine tenths of a degree, so there are 100 to a right angle. A new calculator is in degrees, and stays in a unit until you set another. That changes neither x nor y.

| Function | Answer | Outside its domain |
|-|-|-|
| `:ln`, `:log10` | the logarithm of x | x ≤ 0 |
| `:exp`, `:exp10` | e^x, 10^x | |
| `:power` | y^x | y = 0 and x ≤ 0, or y < 0 and x isn't whole |
| `:tan` | the tangent of x | odd multiples of 90 degrees, or of 100 grads |
| `:atan` | the angle whose tangent is x | |
| `:sin`, `:cos` | the sine or cosine of x | |
| `:asin` | the angle from -90 to 90 degrees (-100 to 100 grads) whose sine is x | x < -1 or x > 1 |
| `:acos` | the angle from 0 to 180 degrees (200 grads) whose cosine is x | x < -1 or x > 1 |

`apply` and `evaluate` both return an `Outcome`, which has three fields:
- `flag` is none, `:domain`, `:overflow` or `:underflow`. The first two flags are errors, and after an error `apply` stores nothing.
- `value` is the rounded answer. It's none after an error, and zero after `:underflow`. An answer that's truly zero has no flag.
- `steps` counts the work that was done, as [Step counts](#step-counts) explains.

This program raises 2 to the power -0.5, and prints "0.7071067812 in 157 additions".

```stet
import local/bcdmath { Calculator, Number }

fn main() {
  var calculator = Calculator {}
  calculator.enter(Number.parse("2"))
  calculator.enter(Number.parse("-0.5"))

  outcome = calculator.apply(:power)
  if outcome.flag is some(flag) {
    Console.print("{flag}")
  } else {
    Console.print("{calculator.x} in {outcome.steps.additions} additions")
  }
}
```

## Numbers
A `Number` has ten digits and an exponent from -99 to 99. `Number.parse` and `"{number}"` read and write it as text. `Number.from_packed` and `packed()` use fourteen packed digits: a sign, the ten digits, the exponent's sign and its two digits. A sign is 0 or 9, so -1.25e-7 is `0x9_1250000000_9_07`.

## Whole powers
When x is whole, a power that's exactly halfway between two ten-digit numbers rounds away from zero, so 1.05^5 = 1.2762815625 is 1.276281563. When x isn't whole, an exact half may go to either neighbor: 1.1025^2.5 has the same true value, and gives 1.276281562.

A power is *short* if x is whole, neither operand is 0, and |x| times the number of y's significant digits is at most 15, where a leading 1 counts as half a digit. So 2^15, 1.05^6 and 1.5^-10 are short, and so is every half with a whole x. A short power is multiplied out exactly, so it's always correctly rounded.

## Step counts
`steps.additions` counts a key's additions and subtractions. `steps.uses[j]` counts the uses of the factor 1 + 10^-j, or for a key that has to do with angles, of the rotation by atan(10^-j).

A power's steps depend on whether it's short:
- A short power's `uses` are all 0. Its `additions` are those of |x| - 1 multiplications, each of which takes as many as y's digits add up to, then those of a division if x is negative, and one more if it rounds up. For 1.05^5 that's 4 × 6 + 1.
- Any other is worked out as e^(x ln |y|), and its `uses` are the logarithm's and the exponential's together. But if either operand is 0, it takes no steps.

Sines, cosines and their inverses use the tangent's or the arctangent's rotations, and a square root. Their `uses` count just the rotations, which make up the angle to the nearest axis. In radians, an x under 1 isn't reduced, so its sine's or cosine's rotations make up x itself. Their `additions` count all of the work:
- `:sin` and `:cos` reduce the angle as `:tan` does, find its tangent or cotangent t, and work out 1 / √(1 + t²). Their `uses` are the same as the tangent's. On an axis, as for the sine of 90 degrees, there's only the reduction.
- `:asin` and `:acos` work out √((1 - x)(1 + x)), divide it into x or x into it, and take the arctangent of that. At -1, 0 and 1 they skip all three, and a domain error takes no steps.

A square root takes 33 additions, and twice as many more as its fourteen digits add up to.

In grads, `:sin`, `:cos` and `:tan` turn the angle into degrees exactly, with an eleventh digit if that takes one, and go on as for degrees. So they have the steps of the same angle in degrees, and one more addition. `:asin`, `:acos` and `:atan` find the angle in radians, and multiply it by 200/π before it's rounded.

## What's proved
These rules hold for every argument. bcdmath.stet, theorems.stet and core/number.stet have the claims about what a caller gets.

The proofs don't say that an answer is near its true value, except for short powers and the zeros named below. Nor do they say that it has the right sign, except for powers and arccosines. Those are only tested.

These are about safety:
- Nothing in the package panics, including reading and writing numbers. No register overflows or is added with a digit above 9, and nothing divides by zero.
- No key loops forever or allocates memory.
- `steps.additions` is at most 1,500 for `:sin`, `:cos`, `:asin` and `:acos`, and at most 700 for the other seven. That it counts all of a key's additions is only tested.

These are about operands and errors:
- `enter` moves x to y, stores the new x and keeps the angle unit.
- An error leaves x, y and the angle unit as they were. Otherwise `apply` changes only x, to the value that it returns.
- `:domain` is flagged for just the arguments in the table above.
- `packed()` has the layout above. `from_packed` gives back the number that was packed, and refuses every other word.

These are about angles. Where two answers are called the same or opposite, they have the same digits and the same flag, whatever the angles' signs and sizes. Their steps may differ.
- In degrees and grads, an angle is reduced to between 0 and 45 degrees exactly. Adding full turns, or giving the same angle in the other of those two units, leaves its sine, cosine and tangent the same.
- In degrees, sin a = cos(90 - a) = sin(180 - a), and cos(180 - a) = -cos a. So it is in grads, with 100 and 200.
- In every unit, sin(-a) = -sin a, cos(-a) = cos a, and asin(-x) = -asin x.
- Any chain of those three rules holds too, even with one angle in degrees and the other in grads.
- A sine or cosine is never an error, and never more than 1 in size. In degrees or grads, one that's truly zero is 0, with no flag.
- An arcsine or arccosine is an error just when x is more than 1 in size. An arcsine is at most 90 degrees, 1.570796327 radians or 100 grads in size, and an arccosine is from 0 to 180 degrees, 3.141592654 radians or 200 grads.
- `:ln`, `:log10`, `:exp`, `:exp10` and `:power` ignore the unit: even their steps are the same in all three.

These are about powers:
- A power that isn't zero is negative just when y is negative and x is odd.
- Every short power is its true value correctly rounded, and is flagged just when that's out of range.
- That covers every power with a whole x that's exactly halfway, which rounds away from zero.

These are about the arithmetic that the keys are built from:
- A sum or difference of packed digits is exact, and a product or quotient is the exact one, cut off to fit its register. A square root, which is taken of a register's first fourteen or fifteen digits, falls short by less than a unit in its fourteenth digit.
- Rounding a register gives the nearest ten digits, with a half going away from zero, and flags `:overflow` or `:underflow` just when that's out of range. But the register may not hold the true value exactly, so except in a short power, a true value at or very near halfway may go either way.

`stet add` proves again that nothing panics, which can take a minute. Your own program can then say `must not panic`.

## What's only tested
- The common logarithm of a power of ten is exact. The test tries all 199 of them.
- An answer is within 0.51 of a unit in its last digit, or 0.53 for `:power`, where perfect rounding would be 0.5. So an answer that fits in ten digits is exact. The tests compare each function with a power series to 160 places, near zero and one and out to the ends of the range.
- A logarithm, exponential, sine, cosine, tangent, arcsine or arctangent has the right sign. For a sine or cosine in radians that depends on counting its half turns, so the tests try every exponent.
- Every digit of all 37 constants matches a power series.
- `steps.additions` is the number of additions and subtractions that were done, even if there's a flag. The compiler checks that each goes through a method that counts it, but that the total reaches the caller is only tested.
- The factors or rotations in `steps.uses` make up the argument, and the steps of powers, sines, cosines and their inverses are as described above.
- `:overflow` and `:underflow` are flagged just when the true value rounds to something out of range, within the same tolerance. Every key is tried with both signs, all sizes and all three angle units.
- An arctangent is at most a right angle in size.
- `Number.parse` gives the number that the text says, or refuses it, and `"{number}"` writes text that reads back as the same number.

## Working on the package
Run `stet test --scripts` for the tests, and `stet prove` for the proofs. After you change a claim, also run slow/importer.sh, which adds the package to a new program. bench/main.stet times each key, which takes around a microsecond.

- bcdmath.stet is the calculator, and theorems.stet has the rules that compare its answers.
- core/ has a module for each family of keys. They're built on pseudo.stet, which is the method, and on registers.stet and word.stet, which are the arithmetic. degrees.stet and radians.stet reduce angles.
- core/plain.stet and core/geometry.stet have terms for claims, which are kept apart from the code that they check. core/budget.stet adds up the limits of additions, and core/proofs/ has every lemma.
- tests/ has files for each family of keys, and symmetry.tests and steps.tests for the rules that cut across them. truth.tests says whether an answer is right, by the series in reference.tests.
