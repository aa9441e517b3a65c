// Known sines and cosines. trigonometry.tests has the rest.

import bcdmath { Number }
import ./helpers { number, press, shown }

test shown {
  :sin, "0", :degrees               => "0"
  :sin, "30", :degrees              => "0.5"
  :cos, "60", :degrees              => "0.5"
  :sin, "210", :degrees             => "-0.5"
  :sin, "90", :degrees              => "1"
  :cos, "0", :degrees               => "1"
  :cos, "180", :degrees             => "-1"
  :sin, "180", :degrees             => "0"
  :sin, "-180", :degrees            => "0"
  :cos, "90", :degrees              => "0"
  :cos, "270", :degrees             => "0"
  :sin, "20", :degrees              => "0.3420201433"
  :sin, "160", :degrees             => "0.3420201433"
  :cos, "70", :degrees              => "0.3420201433"
  :sin, "-20", :degrees             => "-0.3420201433"
  :cos, "110", :degrees             => "-0.3420201433"
  :sin, "3600000030", :degrees      => "0.5"
  :sin, "1e99", :degrees            => "-0.984807753"
  :cos, "1e99", :degrees            => "0.1736481777"
  :sin, "179.9999999", :degrees     => "1.745329252e-9"
  :cos, "89.99999999", :degrees     => "1.745329252e-10"
  :sin, "1e-99", :degrees           => "underflow"
  :cos, "1e-99", :degrees           => "1"

  // These are on either side of the least sine that rounds to 1e-99.
  :sin, "5.729577951e-98", :degrees => "underflow"
  :sin, "5.729577952e-98", :degrees => "1e-99"

  :sin, "0", :radians               => "0"
  :cos, "0", :radians               => "1"
  :sin, "1", :radians               => "0.8414709848"
  :cos, "1", :radians               => "0.5403023059"
  :sin, "3.141592654", :radians     => "-4.102067615e-10"
  :cos, "1.570796327", :radians     => "-2.051033808e-10"
  :cos, "0.00002", :radians         => "0.9999999998"
  :sin, "1e-99", :radians           => "1e-99"
  :sin, "1e22", :radians            => "-0.8522008498"
  :cos, "1e22", :radians            => "0.5232147854"
  :sin, "9.999999999e99", :radians  => "-0.9612081681"

  :sin, "50", :grads                => "0.7071067812"
  :sin, "0", :grads                 => "0"
  :cos, "0", :grads                 => "1"
  :cos, "20", :grads                => "0.9510565163"
  :sin, "-37.5", :grads             => "-0.555570233"
  :cos, "135", :grads               => "-0.5224985647"
  :sin, "63.4718", :grads           => "0.8398531891"
  :cos, "63.4718", :grads           => "0.5428136151"
  :sin, "-200", :grads              => "0"
  :cos, "300", :grads               => "0"
  :sin, "399.9999999", :grads       => "-1.570796327e-9"
  :cos, "9.999999999e99", :grads    => "1"

  // These are on either side of the least sine that rounds to 1e-99.
  :sin, "6.366197723e-98", :grads   => "underflow"
  :sin, "6.366197724e-98", :grads   => "1e-99"
}

expect press(:sin, number("1e-99"), :degrees).value == Number.zero()
