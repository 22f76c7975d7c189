test with_unit {
  0                         => "0 B"
  1023                      => "1023 B"
  1024                      => "1.0 KiB"
  2047                      => "1.9 KiB"
  1_048_575                 => "1023.9 KiB"
  1_048_576                 => "1.0 MiB"
  9_223_372_036_854_775_807 => "7.9 EiB"
}
