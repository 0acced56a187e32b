// The counting part of a rule: whole-number arithmetic on n, such as `2n + 1`.
import scan { Scanner }

pub type Operator = add | subtract | multiply | divide | remainder
pub type Term = number(Int) | n | apply(Operator)

// The terms are in postfix order, so that a long sum needs no deep recursion.
pub type Formula { terms: List<Term> }

pub table FormulaError | message: Str {
  overflow             | "the number is too large"
  division_by_zero     | "this divides by zero"
}

const digits = ascii_set("0123456789")

pub fn parse(edit input: Scanner) -> Formula {
  var terms = List<Term>()
  parse_sum(edit input, edit terms) catch TooDeep(_) {
    fail input.error("the formula is nested too deeply")
  }

  Formula { terms }
}

fn parse_sum(edit input: Scanner, edit terms: List<Term>) {
  parse_product(edit input, edit terms)
  loop {
    operator: Operator = match input.skip_to_token() {
      '+' => :add
      '-' => :subtract
      else => return
    }

    _ = input.next()
    parse_product(edit input, edit terms)
    terms.push(:apply(operator))
  }
}

fn parse_product(edit input: Scanner, edit terms: List<Term>) {
  parse_factor(edit input, edit terms)
  loop {
    operator: Operator = match input.skip_to_token() {
      '*' => :multiply
      '/' => :divide
      '%' => :remainder
      else => return
    }

    _ = input.next()
    parse_factor(edit input, edit terms)
    terms.push(:apply(operator))
  }
}

fn parse_factor(edit input: Scanner, edit terms: List<Term>) {
  max_depth 200

  if input.eat_token("n") {
    terms.push(:n)
  } else if input.eat_token("(") {
    parse_sum(edit input, edit terms)
    input.expect_token(")")
  } else if input.eat_token("-") {
    terms.push(:number(0))
    parse_factor(edit input, edit terms)
    terms.push(:apply(:subtract))
  } else {
    start = input.offset()
    written = input.eat_word(digits)
    if written.is_empty() { fail input.error("expected a number, n or (") }
    terms.push(:number(written.to_int() else fail input.error_at(start, "the number is too large")))

    // As in algebra, 2n and 2(n + 1) are products.
    if input.peek_byte() is some('n' | '(') {
      parse_factor(edit input, edit terms)
      terms.push(:apply(:multiply))
    }
  }
}

// The answer in exact arithmetic. Division rounds down, so that a pattern goes on evenly through
// zero.
spec fn Operator.value(self, a: Int, b: Int) -> Int {
  claim if self is :divide and b > 0 { result * b <= a < (result + 1) * b }
  claim if self is :divide and b < 0 { result * b >= a > (result + 1) * b }

  match self {
    :add => a + b
    :subtract => a - b
    :multiply => a * b
    :divide => if b == 0 { 0 } else { a.floor_div(b) }
    :remainder => if b == 0 { 0 } else { a - b * a.floor_div(b) }
  }
}

// The values that are waiting for an operator, after these terms.
spec fn operands(terms: [Term], n: Int) -> [Int] {
  last = terms.last() else return []
  before = operands(terms[..terms.size - 1], n)
  match last {
    :number(value) => before + [value]
    :n => before + [n]
    :apply(operator) => {
      left = before.size - 2
      if left < 0 {
        []
      } else {
        before[..left] + [operator.value(before[left], before[left + 1])]
      }
    }
  }
}

pub spec fn Formula.value(self, n: Int) -> Int { operands(@terms, n).first() else 0 }

fn Operator.apply(self, a: Int, b: Int) -> Int {
  spec is_by_zero = self is :divide | :remainder and b == 0
  claim succeeds == (not is_by_zero and Int.min_value() <= @value(a, b) <= Int.max_value())
  claim if succeeds { result == @value(a, b) }

  if self is :divide | :remainder and b == 0 { fail FormulaError.division_by_zero }

  answer = match self {
    :add => a.checked_add(b)
    :subtract => a.checked_sub(b)
    :multiply => a.checked_mul(b)
    :divide => if b == -1 { a.checked_mul(-1) } else { a.floor_div(b) }
    :remainder => if b == -1 { 0 } else { a.floor_mod(b) }
  }

  answer else fail FormulaError.overflow
}

pub fn Formula.has_n(self) -> Bool { @terms.has(:n) }

pub fn Formula.at(self, n: Int) -> Int {
  claim if succeeds { result == @value(n) }

  var stack = List<Int>()
  for done, term in @terms {
    invariant stack == operands(@terms[..done], n)

    match term {
      :number(value) => stack.push(value)
      :n => stack.push(n)
      :apply(operator) => {
        right = stack.pop() else panic("an operator follows its operands")
        left = stack.pop() else panic("an operator follows its operands")
        stack.push(operator.apply(left, right))
      }
    }
  }

  stack[0]
}
