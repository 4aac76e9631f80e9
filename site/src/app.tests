import test_tabs { css, open_tab }

test "the page opens on the valley" with test_tabs {
  tab = open_tab("/")
  expect tab.title() == "Hay Past the Cat" and tab.is_visible(css("canvas"))
}
