import test_tabs { css, wait }
import ../bench { open_tanks }

with test_tabs

test "baths, jobs and the present are drawn to scale" {
  // The chart is 15 minutes wide: the tank's 13, and a margin.
  tab = open_tanks(1)
  tab.press("space")
  wait(90s)
  expect tab.attribute(css(".lane [data-bath=fix]"), "x") == "33.33%"
  expect tab.attribute(css(".lane [data-bath=develop]"), "width") == "26.66%"
  expect tab.attribute(css(".hands .job:first-child"), "x") == "26.66%"
  expect tab.attribute(css(".hands .present"), "x") == "10%"
  expect tab.count(css(".hands .job")) == 9
}

test "the outlook compares the plan with one tank at a time" {
  expect open_tanks(2).texts(css(".outlook"))
    == ["Done at 9:13 AM, 12 min sooner than one tank at a time."]
}
