import test_tabs { css, open_tab }

with test_tabs

fn answers_at(address: Str) -> List<Text> { open_tab(address).texts(css(".answers dd")) }

test "each point is answered by the highest and latest case that binds, whatever the filters" {
  expected: List<Text> = ["Yes Castellan", "Yes Okafor", "Yes Marsh", "No Greyfriars"]
  expect answers_at("/") == expected
  expect answers_at("/?favorable=true&facts=no_heating") == expected
  expect answers_at("/?court=fenwick")
    == ["No Wexcombe", "Yes Okafor", "Yes Adeyemi", "No Greyfriars"]
}

test "a point that no case settles is open" {
  expect answers_at("/?court=supreme&date=2000-01-01") == [
    "Open, leans yes Harlow",
    "Open, leans no Harlow",
    "Open Other courts differ",
    "Open, leans yes Marsh",
  ]
  expect answers_at("/?date=1988-01-01") == List.filled(4, "Open No ruling stands")
}

test "an answer has the color of the side that it favors" {
  tab = open_tab("/")
  expect tab.texts(css(".answers .for-tenant b")) == ["Yes", "Yes", "Yes"]
  expect tab.texts(css(".answers .for-landlord dt"))
    == ["May she spend the rent that she holds back?"]
}
