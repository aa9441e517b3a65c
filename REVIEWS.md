# Reviews

## 2027-01-09, at 32bd6df
**No bug found.**

### What I tried
All of it went through callers that aren't committed.
- 1.5 million cases of the eleven keys against 160-digit arithmetic, checking the value, the flag, the limit of additions and what's left in x and y. They covered every exponent, sign and unit, the neighbors of 1, of the axes and of the range's ends, and the ten-digit angles nearest to a multiple of π/2 at each exponent. No flag was wrong, and no answer was outside its tolerance.
- The worst powers that I could build. I took the bases with the least accurate logarithms out of 80 million, and raised them to 930,000 powers near halfway at both ends of the range. The worst error was 0.523 of a unit, for 2.040891357^322.7641579, where 0.53 is allowed.
- 130,000 whole powers against exact fractions. All 46,000 short ones, and all 882 exact halves, were right.
- 273,000 angles in both grads and degrees. Each had the same value, flag and rotations, and one more addition in grads.
- 500,000 keys in degrees and radians against the build from before grads. The values, flags and steps were the same, and the benchmark's times were within its noise.
- 400,000 texts, including malformed ones, other scripts' digits and five million zeros, read, written and packed.
- README.md's example in a new program, the demo, and slow/importer.sh.

### For the owner to decide
README.md and NOTES.md allow each of these, so they aren't bugs, but a user could notice them.
1. A true value just past the top of the range may get no flag. 68.874^54.40532701 is 9.99999999951e99, which rounds to 1e100, and it gives 9.999999999e99.
2. An answer near halfway may have the wrong last digit, even for short operands that someone could check by hand. 9.35^6 is 668143.37305014…, and gives 668143.373 for 668143.3731. e^-5e-11 is just over 0.99999999995, and gives 0.9999999999 for 1. It happened in 201 of 215,000 cases with operands of at most three digits.
3. One exact half can show in two ways. 1.05^5 gives 1.276281563, and 1.1025^2.5, which is the same number, gives 1.276281562.

## 2027-01-09, at a20284e
**No bug found.** This review looked where the one above didn't.

### What I tried
All of it went through callers that aren't committed.
- 390,000 arguments built to sit at or beside a sum of the table's entries, where a stage's count changes, for every key but `:power`. Against 150-digit arithmetic, the worst error was 0.502 of a unit. The reported `uses` made up each argument (see 3 below).
- The order of answers. I found 650,000 places where an answer's last digit changes, and tried the 40 arguments around each, for every key and for both operands of a power. No answer went the wrong way.
- 780 million powers near halfway and near both ends of the range, against 80-bit floats, with bases beside 1 and at every exponent. The worst error was 0.5224, for 0.4982047178^-330.4777448, where 0.53 is allowed.
- 112,000 roots and other powers built from a known ten-digit answer. All were exact.
- The additions of 100,000 short powers, against README.md's account of them. All agreed.
- 197,000 keys in a development build, an optimized one, and through a wrapper built as JavaScript and as WebAssembly. The values, flags and steps were the same in all four.
- The keys called from C. Valgrind saw no allocation in 33,000 calls, and four threads at once got the same answers as one.
- An importer that tries to build or change a `Number` so that it isn't in normal form. Each way was refused.
- The demo with empty, non-UTF-8 and huge-exponent arguments, and with keys after an error or an underflow.

### For the owner to decide
README.md and NOTES.md allow each of these, so they aren't bugs, but a user could notice them.
1. The two keys that give 10^x can disagree near halfway. 10^0.09958 is 1.2577085115002…, and `0.09958 exp10` gives 1.257708512, but `10 0.09958 power` gives 1.257708511. They differed for 111 of the 999,999 values of x from 0.00001 to 9.99999 that have five places.
2. In radians, the tangent of an arctangent can have the other sign. `radians 1e10 atan tan` gives -4875590038, since the angle rounds to 1.570796327, which is just over π/2. Each key's answer is correctly rounded.
3. `:exp10` of a negative whole number is exact, but its steps may surprise someone who shows them. `16 exp10` takes 8 additions and no factors. `-16 exp10` takes 67, and its factors make up 10, as for 10 × 10^-17.
