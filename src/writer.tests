import ./samples { wooden_layout }

test "a large count is split for the reader, but not for a person" {
  layout = wooden_layout("")
  expect handful_words(layout, [2001, 0, 1000]) == ["1000*A", "1000*A", "A", "1000*A2"]
  expect handful_text(layout, [2001, 0, 1000]) == "2001*A 1000*A2"
  expect handful_words(layout, [0, 0]).is_empty() and handful_text(layout, [0, 0]) == "nothing"
}
