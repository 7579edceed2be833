test "a tag is one or two runs of capital bases" {
  expect is_tag(each("A", "ACGTACGT", "ACGT+TTGG"))
  expect not is_tag(each("", "acgt", "ACGN", "ACGT ", "+", "ACGT+", "+ACGT", "A+C+G"))
  expect is_tag("A".repeat(32)) and not is_tag("A".repeat(33))
}

test "tags clash unless they differ at a base that both have" {
  (a, b) = each(("ACGT", "ACGT"), ("ACGT", "ACGTAA"), ("ACGT", "ACGT+TT"), ("AC+TTGG", "ACGT+TT"))
  expect clash(a, b) and clash(b, a)
}

test "one different base in either index tells tags apart" {
  (a, b) = each(("ACGT", "ACGA"), ("ACGT", "CACGT"), ("ACGT+TT", "ACGT+TG"), ("AA+TT", "AC+TT"))
  expect not clash(a, b) and not clash(b, a)
}
