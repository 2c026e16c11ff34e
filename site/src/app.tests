import test_tabs { open_tab, role }

test "the page opens on the first valley" with test_tabs {
  expect open_tab("/").count(role(:img)) == 1
}
