fn value_of(text: Str, n: Int) -> Int {
  var input = scan.new(text)
  formula = parse(edit input)
  input.expect_end()
  formula.at(n)
}

test "formulas follow the usual order of operations" {
  expect value_of("2n + 1", 7) == 15
  expect value_of("29 - n - 1", 7) == 21
  expect value_of("1 + n * n % 10", 7) == 10
  expect value_of("3(n + 1) / 2", 7) == 12
  expect value_of("-n + 2", 7) == -5
  expect value_of("28 / 2n", 7) == 2
}

test "division rounds down" {
  expect value_of("n / 2", -3) == -2
  expect value_of("n % 5", -3) == 2
  expect value_of("n / -1", 3) == -3
}

test "arithmetic that has no answer fails" {
  expect value_of("1 / n", 0) fails FormulaError.division_by_zero
  expect value_of("1 % n", 0) fails FormulaError.division_by_zero
  expect value_of("n * n", 1 << 32) fails FormulaError.overflow
  expect value_of("n / -1", Int.min_value()) fails FormulaError.overflow
}

test "a malformed formula is refused" {
  text = each("", "2 +", "(n", "x", "n n", "2 n", "99999999999999999999", "(".repeat(1000))
  expect value_of(text, 0) fails scan.ParseError { .. }
}

test "a long sum is fine" { expect value_of("n" + " + 1".repeat(50_000), 1) == 50_001 }
