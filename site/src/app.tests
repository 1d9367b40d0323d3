import test_tabs { css, open_tab }

test "an outfit is painted across five blocks" with test_tabs {
  tab = open_tab("/")
  expect tab.count(css("image[href='/art/mermaid.svg']")) == 5
}
