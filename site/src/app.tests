import test_tabs { css, open_tab }

with test_tabs

test "the page opens with the Monkey King below twelve guards" {
  tab = open_tab("/")
  expect tab.count(css(".guard")) == 12
  expect tab.texts(css(".body")) == ["12"]
  expect tab.attribute(css(".body"), "transform") == "translate(0 248)"
}
