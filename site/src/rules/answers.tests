test read_answer {
  "0"                         => 0
  "9999"                      => 9999
  " 072 "                     => 72
  "\u{a0}72\u{3000}"          => 72
  "0000000000000000000000072" => 72
}

expect read_answer(each("", "  ")) fails :empty

expect read_answer(
  each("-3", "+3", "-0", "7.5", "7e1", "7 2", "1,000", "seventy")
) fails :not_digits

expect read_answer(each("10000", "99999999999999999999999")) fails :too_large
