import test_tabs { css }
import ../bench { open_tanks, pour_after }

with test_tabs

test "clearing the finished tanks leaves the others" {
  tab = open_tanks(2)
  pour_after(tab, [0s, 4m, 1m, 3m, 5m])
  tab.click("Clear finished tanks")
  expect tab.texts(css("article .tank-number")) == ["2"]
}
