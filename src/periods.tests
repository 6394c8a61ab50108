fn period(first: Day, last: Day) -> Period { Period { first, last } }

expect merge([]) == []

test "periods that overlap, nest, repeat or touch become one" {
  expect merge([period(1, 5), period(4, 9)]) == [period(1, 9)]
  expect merge([period(1, 9), period(3, 4), period(6, 7)]) == [period(1, 9)]
  expect merge([period(2, 2), period(2, 2)]) == [period(2, 2)]
  expect merge([period(1, 5), period(6, 9)]) == [period(1, 9)]
}

test "a single day between two periods keeps them apart" {
  expect merge([period(7, 9), period(1, 5)]) == [period(1, 5), period(7, 9)]
}

test "a period that comes last can bridge two others" {
  expect merge([period(8, 9), period(1, 2), period(2, 8)]) == [period(1, 9)]
}
