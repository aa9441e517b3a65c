// A pocket calculator whose keys are its arguments, in reverse Polish order: `2 10 power ln`.

import bcdmath { AngleUnit, Calculator, Function, Number, Outcome }

fn main() -> u8 {
  keys = Env.args()
  if keys.is_empty() {
    names = Function.all.map(function => function.name).join(" ")
    Log.line("give some keys: numbers, degrees, radians, grads or any of {names}")
    return 2
  }

  var calculator = Calculator {}
  for argument in keys {
    key = argument.utf8_lossy()
    note = press(edit calculator, key) catch e {
      Log.line("{key}: {e}")
      return 2
    }

    Console.print("{key.pad_end(10)} {"{calculator.x}".pad_end(17)} {note}".trim_end())
  }

  0
}

// Returns a note on what the key did.
fn press(edit calculator: Calculator, key: Str) -> Text {
  if Function.from_name(key) is some(function) { return describe(calculator.apply(function)) }
  if AngleUnit.from_name(key) is some(unit) {
    calculator.angle_unit = unit
  } else {
    calculator.enter(Number.parse(key))
  }

  ""
}

fn describe(outcome: Outcome) -> Text {
  if outcome.flag is some(flag) { return "{flag}" }
  uses = outcome.steps.uses.map(count => "{count}").join(" ")
  "{outcome.steps.additions} additions, factors used {uses}"
}
