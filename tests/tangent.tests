import big { Integer }
import random
import ./helpers { display, in_radians, number, outcome }
import ./reference

fn tan_degrees(x: Str) -> Text { display(outcome(:tan, number(x))) }

test tan_degrees {
  "0"            => "0"
  "30"           => "0.5773502692"
  "45"           => "1"
  "-45"          => "-1"
  "60"           => "1.732050808"
  "135"          => "-1"
  "-180"         => "0"
  "89.99999999"  => "5729577951"
  "90.00000001"  => "-5729577951"
  "1e-97"        => "1.745329252e-99"
  "1e99"         => "-5.67128182"
  "9e99"         => "0"
  "1e-99"        => "underflow"
  "90"           => "domain"
  "-270"         => "domain"
  "9.99999999e9" => "domain"
}

test "of the whole degrees, just the odd multiples of 90 are refused" {
  for n in -720..=720 {
    expect (tan_degrees("{n}") == "domain") == (n.floor_mod(180) == 90)
  }
}

test "adding full turns never changes an answer" (seed: u64) {
  var rng = random.new(seed)
  for places in 0..=7 {
    // Both angles have this many decimal places, and at most ten digits.
    turn = 360 * 10.pow(places)
    angle = rng.below(min(turn, 10.pow(1 + rng.below(10))))
    turns = rng.below((9_999_999_999 - angle) / turn + 1)
    for turned in [angle + turns * turn, angle - turns * turn, angle - turn] {
      expect tan_degrees("{turned}e-{places}") == tan_degrees("{angle}e-{places}")
    }
  }
}

test "a full turn changes nothing across zero, or from under a degree" {
  (angle, turned, tangent) = each(
    ("-30", "330", "-0.5773502692"),
    ("0.5", "360.5", "0.008726867791"),
    ("-0.5", "359.5", "-0.008726867791"),
    ("1e-7", "-359.9999999", "1.745329252e-9"),
    ("-90", "270", "domain"),
    ("0", "-360", "0"),
  )

  expect tan_degrees(angle) == tangent and tan_degrees(turned) == tangent
}

test "a huge angle has the tangent of what's left after its full turns" (seed: u64) {
  var rng = random.new(seed)
  for zeros in 0..=90 {
    angle = reference.ten_to(zeros).mul_int(rng.below(10_000_000_000))
    division = angle.div_rem_floor(Integer.from_int(360)) else panic("360 isn't zero")
    expect tan_degrees("{angle}") == tan_degrees("{division.remainder}")
  }
}

fn tan_radians(x: Str) -> Text { display(in_radians(:tan, number(x))) }

test tan_radians {
  "0"              => "0"
  "1e-99"          => "1e-99"
  "0.09999999999"  => "0.1003346721"
  "0.9999999999"   => "1.557407724"
  "-1"             => "-1.557407725"
  "1.570796327"    => "-4875590038"
  "3.141592654"    => "4.102067615e-10"
  "1e22"           => "-1.628778226"
  "9.999999999e99" => "-3.484861012"

  // By continued fractions, these are the ten-digit numbers nearest to a multiple of π/2.
  "8248.251512"    => "4.656395995e11"
  "8188094882e64"  => "3.477825661e11"
  "4125967807e14"  => "4.020813554e-12"
  "6266629807e47"  => "-2.262140195e11"
}
