test read_amount {
  "7.5"       => 7.50
  "$1,250.00" => 1250.00
  "$ 1,250"   => 1250.00
  "12.340"    => 12.34
  "12.345"    => none
  "12,50"     => none
  "0,125"     => none
  ",125"      => none
  "1250,000"  => none
  "1.250,00"  => none
  "1,250.0,0" => none
  "$"         => none
  "€5"        => none
}

test read_whole_number {
  "3"                    => 3
  "2.00"                 => 2
  "1,000"                => 1000
  "1.5"                  => none
  "1,5"                  => none
  "2.0.0"                => none
  ".0"                   => none
  "two"                  => none
  "99999999999999999999" => none
}
