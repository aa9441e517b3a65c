// Known tangents, and the angles that have none. trigonometry.tests has the rest.

import ./helpers { exact_units, shown }

test shown {
  :tan, "0", :degrees              => "0"
  :tan, "30", :degrees             => "0.5773502692"
  :tan, "45", :degrees             => "1"
  :tan, "-45", :degrees            => "-1"
  :tan, "60", :degrees             => "1.732050808"
  :tan, "135", :degrees            => "-1"
  :tan, "-180", :degrees           => "0"
  :tan, "89.99999999", :degrees    => "5729577951"
  :tan, "90.00000001", :degrees    => "-5729577951"
  :tan, "1e-97", :degrees          => "1.745329252e-99"
  :tan, "1e99", :degrees           => "-5.67128182"
  :tan, "9e99", :degrees           => "0"
  :tan, "1e-99", :degrees          => "underflow"
  :tan, "90", :degrees             => "domain"
  :tan, "-270", :degrees           => "domain"
  :tan, "9.99999999e9", :degrees   => "domain"

  :tan, "0", :radians              => "0"
  :tan, "1e-99", :radians          => "1e-99"
  :tan, "0.09999999999", :radians  => "0.1003346721"
  :tan, "0.9999999999", :radians   => "1.557407724"
  :tan, "-1", :radians             => "-1.557407725"
  :tan, "1.570796327", :radians    => "-4875590038"
  :tan, "3.141592654", :radians    => "4.102067615e-10"
  :tan, "1e22", :radians           => "-1.628778226"
  :tan, "9.999999999e99", :radians => "-3.484861012"

  // By continued fractions, these are the ten-digit numbers nearest to a multiple of π/2.
  :tan, "8248.251512", :radians    => "4.656395995e11"
  :tan, "8188094882e64", :radians  => "3.477825661e11"
  :tan, "4125967807e14", :radians  => "4.020813554e-12"
  :tan, "6266629807e47", :radians  => "-2.262140195e11"

  :tan, "50", :grads               => "1"
  :tan, "12.5", :grads             => "0.1989123674"
  :tan, "0.001", :grads            => "1.570796327e-5"
  :tan, "100", :grads              => "domain"
  :tan, "-300", :grads             => "domain"
  :tan, "9999999900", :grads       => "domain"
  :tan, "90", :grads               => "6.313751515"
  :tan, "200", :grads              => "0"
  :tan, "99.99999999", :grads      => "6366197724"
  :tan, "1e-99", :grads            => "underflow"
}

test "of the whole degrees or grads, just the odd multiples of a right angle are refused" {
  (unit, right_angle) = each(exact_units)
  for n in -8 * right_angle..=8 * right_angle {
    expect (shown(:tan, "{n}", unit) == "domain") == (n.floor_mod(2 * right_angle) == right_angle)
  }
}
