test a_chance {
  1     => "a 0.1% chance"
  8     => "a 0.8% chance"
  11    => "a 1.1% chance"
  18    => "a 1.8% chance"
  39    => "a 3.9% chance"
  79    => "a 7.9% chance"
  80    => "an 8% chance"
  89    => "an 8.9% chance"
  90    => "a 9% chance"
  109   => "a 10.9% chance"
  110   => "an 11% chance"
  119   => "an 11.9% chance"
  120   => "a 12% chance"
  179   => "a 17.9% chance"
  180   => "an 18% chance"
  189   => "an 18.9% chance"
  190   => "a 19% chance"
  280   => "a 28% chance"
  799   => "a 79.9% chance"
  800   => "an 80% chance"
  899   => "an 89.9% chance"
  900   => "a 90% chance"
  1_000 => "a 100% chance"
}
