fn count(size: Size, members: Size) -> Size? { Groups { size, members }.count() }

test "groups are counted up to the highest degree, and no further" {
  members = each(0..=130)
  for size in 0..=members {
    exact = whole.binomial(members, size).to_big().to_int()
    expect count(size, members) == Size.of(exact else -1)
  }

  expect count(members + 1, members) == 0
}

test "a count takes no time, however many members there are" {
  most = Size.largest()
  expect count(0, most) == 1 and count(most, most) == 1
  expect count(1, most) == most and count(most - 1, most) == most
  expect count(each(2, most / 2, most - 2), most) is none
}
