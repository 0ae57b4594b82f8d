import ../testing/samples { search_assorted, shortlist_of }

test "it takes three different cases, each with a standing point for her" {
  var list = Shortlist()
  for id in ["enemy", "doomed", "local", "local", "mixed", "clean", "distant"] {
    list.add(search_assorted("2020-01-01").finding(id) else panic("no such case"))
  }

  expect list.ids == ["local", "mixed", "clean"]
}

test "a case can be moved to any place" {
  var list = shortlist_of(["local", "mixed", "clean"])
  list.move("local", 2)
  expect list.ids == ["mixed", "clean", "local"]
  list.move("clean", 0)
  expect list.ids == ["clean", "mixed", "local"]
  list.move("distant", 0)
  expect list.ids == ["clean", "mixed", "local"]
}

expect json.try_decode<Shortlist>(`{"ids": ["a", "b"]}`) is not none
expect json.try_decode<Shortlist>(`{"ids": ["a", "a"]}`) is none
expect json.try_decode<Shortlist>(`{"ids": ["a", "b", "c", "d"]}`) is none
