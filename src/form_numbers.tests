test "a number's near spellings take room in proportion to it" {
  number = each("1234567890", "7", "é1").repeat(each(1, 10, 100, 300))
  expect near_spellings(number).has(number)
  expect near_spellings(number).sum(spelling => spelling.size) <= 200 * number.size
}
