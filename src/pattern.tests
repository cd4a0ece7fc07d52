type Part = Int where 0 <= it <= 4

fn descending(parts: [Int]) -> List<Int> { parts.filter(part => part > 0).sorted().reversed() }

test "a pattern is its positive parts, sorted" (first: List<Part>, second: List<Part>) {
  a = first.map(part => Int(part))
  b = second.map(part => Int(part))
  expect Pattern.of(a).parts() == descending(a)
  expect Pattern.of(a).length() == descending(a).size
  expect Pattern.of(a).degree() == a.sum()
  expect Pattern.of(a) == Pattern.of(a.reversed())
  expect (Pattern.of(a) < Pattern.of(b)) == (descending(a) < descending(b))
}

test "a repeated part is that list of parts, even if it's 0 or there are none" {
  (part, count) = (each(0..=2), each(0..=2))
  expect Pattern.repeated(part, count) == Pattern.of(List.filled(count, part))
}
