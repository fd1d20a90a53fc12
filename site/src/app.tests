import test_tabs { TestColor, css, open_tab, wait }

test "the sunrise is black where only its two crossed discs lie" with test_tabs {
  tab = open_tab("/")
  wait(100ms)
  expect tab.color_at(css(".glass"), 244, 360) == TestColor { a: 255 }
}
