test clock {
  59     => "00:00:59"
  3600   => "01:00:00"
  45_296 => "12:34:56"
  86_400 => "24:00:00"
}
