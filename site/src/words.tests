test hours {
  0      => "0"
  1      => "<1"
  29     => "<1"
  30     => "1"
  89     => "1"
  90     => "2"
  60_000 => "1,000"
}

test shift {
  0    => "usual hours"
  -45  => "45 min earlier"
  60   => "1 h later"
  -135 => "2 h 15 min earlier"
}

test utc_offset {
  0    => "UTC"
  60   => "UTC+1"
  345  => "UTC+5:45"
  -210 => "UTC−3:30"
}

test weekday_list {
  []        => ""
  [6]       => "Sun"
  [0, 1, 4] => "Mon, Tue and Fri"
}
