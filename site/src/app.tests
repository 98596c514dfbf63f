import test_tabs { css, open_tab }

with test_tabs

test "a newcomer sees a sample evening, with each bottle's adjustment applied" {
  tab = open_tab("/")
  expect tab.texts(css("article h3")) == ["Ada", "Ben & Noor", "Kenji", "Marta"]
  expect tab.texts(css(".films"))
    == ["2 × HP5 Plus", "2 × FP4 Plus", "1 × Tri-X 400", "1 × Fomapan 100"]

  // The developer will have had 2, 4 and 6 rolls, and the fixer 9, 11, 13 and 14.
  expect tab.texts(css("article li[data-bath=develop] time")) == ["7:59", "10:00", "9:06", "20:00"]
  expect tab.texts(css("article li[data-bath=develop] em")) == ["7:15 →", "8:20 →", "7:00 →"]
  expect tab.texts(css("article li[data-bath=fix] time")) == ["4:00", "4:00", "5:00", "5:00"]
}

test "random clicks and keys don't break the page, or save a board that can't be read" {
  set_time_limit(120s)
  tab = open_tab("/")
  tab.run_random_steps(60)
  tab.reload()
  expect not tab.has_text(css("main"), "Your saved board couldn't be read.")
}

test "whatever has a tooltip can take the focus" {
  expect open_tab("/").count(css("[data-tip]:not(button):not([tabindex])")) == 0
}
