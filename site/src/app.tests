import test_tabs { open_tab, role, wait }

test "a film plays on the screen" with test_tabs {
  tab = open_tab("/")
  wait(1s)
  expect tab.is_visible(role(:img, "The film"))
}
