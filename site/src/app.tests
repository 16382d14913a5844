import test_tabs { open_tab, role }

test "the page draws a tower" with test_tabs {
  expect open_tab("/").is_visible(role(:img, "The tower"))
}
