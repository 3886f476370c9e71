test "any origin can be written and read back" (origin: List<Text>) {
  named = origin.filter(name => not name.is_empty())
  expect parse_origin(origin_path(named), []) == named
}
