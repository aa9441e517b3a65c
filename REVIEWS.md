# Reviews

## 2027-01-09, at 32bd6df
**No bug found.**

### What I tried
All of it went through callers that aren't committed.
- 1.5 million cases of the eleven keys against 160-digit arithmetic, checking the value, the flag, the limit of additions and what's left in x and y. They covered every exponent, sign and unit, the neighbors of 1, of the axes and of the range's ends, and the ten-digit angles nearest to a multiple of π/2 at each exponent. No flag was wrong, and no answer was outside its tolerance.
- The worst powers that I could build. I took the bases with the least accurate logarithms out of 80 million, and raised them to 930,000 powers near halfway at both ends of the range. The worst error was 0.523 of a unit, for 2.040891357^322.7641579, where 0.53 is allowed.
- 130,000 whole powers against exact fractions. All 46,000 short ones, and all 882 exact halves, were right.
- 273,000 angles in both grads and degrees. Each had the same value, flag and rotations, and one more addition in grads.
- 500,000 keys in degrees and radians against the build from before grads. The values, flags and steps were the same, and the benchmark's times were within its noise.
- 400,000 texts, including malformed ones, other scripts' digits and five million zeros, read, written and packed.
- README.md's example in a new program, the demo, and slow/importer.sh.

### For the owner to decide
README.md and NOTES.md allow each of these, so they aren't bugs, but a user could notice them.
1. A true value just past the top of the range may get no flag. 68.874^54.40532701 is 9.99999999951e99, which rounds to 1e100, and it gives 9.999999999e99.
2. An answer near halfway may have the wrong last digit, even for short operands that someone could check by hand. 9.35^6 is 668143.37305014…, and gives 668143.373 for 668143.3731. e^-5e-11 is just over 0.99999999995, and gives 0.9999999999 for 1. It happened in 201 of 215,000 cases with operands of at most three digits.
3. One exact half can show in two ways. 1.05^5 gives 1.276281563, and 1.1025^2.5, which is the same number, gives 1.276281562.
