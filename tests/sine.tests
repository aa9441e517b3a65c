import bcdmath { Function, Number }
import ./helpers { display, in_radians, number, outcome }

fn degrees(function: Function, x: Str) -> Text { display(outcome(function, number(x))) }

test degrees {
  :sin, "0"               => "0"
  :sin, "30"              => "0.5"
  :cos, "60"              => "0.5"
  :sin, "210"             => "-0.5"
  :sin, "90"              => "1"
  :cos, "0"               => "1"
  :cos, "180"             => "-1"
  :sin, "180"             => "0"
  :sin, "-180"            => "0"
  :cos, "90"              => "0"
  :cos, "270"             => "0"
  :sin, "20"              => "0.3420201433"
  :sin, "160"             => "0.3420201433"
  :cos, "70"              => "0.3420201433"
  :sin, "-20"             => "-0.3420201433"
  :cos, "110"             => "-0.3420201433"
  :sin, "3600000030"      => "0.5"
  :sin, "1e99"            => "-0.984807753"
  :cos, "1e99"            => "0.1736481777"
  :sin, "179.9999999"     => "1.745329252e-9"
  :cos, "89.99999999"     => "1.745329252e-10"
  :sin, "1e-99"           => "underflow"
  :cos, "1e-99"           => "1"

  // These are on either side of the least sine that rounds to 1e-99.
  :sin, "5.729577951e-98" => "underflow"
  :sin, "5.729577952e-98" => "1e-99"
}

expect outcome(:sin, number("1e-99")).value == Number.zero()

fn radians(function: Function, x: Str) -> Text { display(in_radians(function, number(x))) }

test radians {
  :sin, "0"              => "0"
  :cos, "0"              => "1"
  :sin, "1"              => "0.8414709848"
  :cos, "1"              => "0.5403023059"
  :sin, "3.141592654"    => "-4.102067615e-10"
  :cos, "1.570796327"    => "-2.051033808e-10"
  :cos, "0.00002"        => "0.9999999998"
  :sin, "1e-99"          => "1e-99"
  :sin, "1e22"           => "-0.8522008498"
  :cos, "1e22"           => "0.5232147854"
  :sin, "9.999999999e99" => "-0.9612081681"
}
