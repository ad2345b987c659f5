test offers_choice {
  "whole or oat milk"             => true
  "or whole"                      => true
  "oat milk (or"                  => true
  "whole-or-oat milk"             => true
  "whole and/or 1 cup oat milk"   => true
  "plain or180 g rice flour"      => true
  "2 or more cups"                => true
  "200 g or 7 oz"                 => true
  "1 cup 2% or 1 cup oat milk"    => true
  "1 cup a2 or 1 cup oat milk"    => true
  "2 or 3 cups oat milk or whole" => true
  "flour/plain"                   => true
  "1/2 cup oat milk /"            => true
  ""                              => false
  "2 or 3"                        => false
  "1/2 or 3/4 cup"                => false
  "1½ or ¾ cup"                   => false
  "400 ml/14 fl oz"               => false
  "200 g / 7 oz"                  => false
  "1 cup/½ pint"                  => false
  "organic corn for flavor"       => false
  "orée, señor, 花生"             => false
}
