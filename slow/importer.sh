#!/bin/sh
# Adds the package to a new program, as a user would. Adding it has to bring no warning of a panic or
# an endless loop, and the program has to pass with a `must not panic` of its own. That fails if a
# claim in core/ calls ordinary code, and not the terms in core/plain.stet. Its own proofs have to
# be able to use the package's theorems and terms.
set -eu

package=$(cd "$(dirname "$0")/.." && pwd)
program=$(mktemp -d)
trap 'rm -rf "$program"' EXIT
cd "$program"

stet new . tool empty > /dev/null
report=$(stet add "$package" local/bcdmath 2>&1) || { echo "$report"; exit 1; }
if echo "$report" | grep -E 'panic|guard|terminate'; then exit 1; fi

cat > src/main.stet <<'EOF'
must not panic

import local/bcdmath { Calculator, Function, Number }

pub proof fn same_angles_have_same_tangent(first: Calculator, second: Calculator) {
  require first.angle_unit is :degrees and second.angle_unit is :degrees
  require first.x.in_units() == second.x.in_units()

  claim first.evaluate(:tan).is_same_as(second.evaluate(:tan))

  bcdmath.full_turns_change_nothing(first, second)
}

fn main() {
  var calculator = Calculator {}
  calculator.enter(Number.parse("2") catch _ { return })
  for function in Function.all { _ = calculator.apply(function) }
  Console.print("{calculator.x}")
}
EOF
stet prove
