// The four operations of arithmetic.

pub table Operator | sign: Str | precedence: Int {
  plus             | "+"       | 1
  minus            | "−"       | 1
  times            | "×"       | 2
  divided_by       | "÷"       | 2
}
