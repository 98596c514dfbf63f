import test_tabs { css, open_tab }

with test_tabs

test "a newcomer sees a sample evening, with each bottle's adjustment applied" {
  tab = open_tab("/")
  expect tab.texts(css("article h3")) == ["Ada", "Ben & Noor", "Kenji", "Marta"]
  expect tab.texts(css(".films"))
    == ["2 × HP5 Plus", "2 × FP4 Plus", "1 × Tri-X 400", "1 × Fomapan 100"]

  // The developer will have had 2, 4 and 6 rolls, and the fixer 9, 11, 13 and 14.
  expect tab.texts(css("article li[data-bath=develop] time")) == ["7:59", "10:00", "9:06", "20:00"]
  expect tab.texts(css("article li[data-bath=develop] em")) == ["7:15 →", "8:20 →", "7:00 →"]
  expect tab.texts(css("article li[data-bath=fix] time")) == ["4:00", "4:00", "5:00", "5:00"]
}

// The first version saved this. Both tanks name a discarded fixer, and tank 1 is developing.
const first_board: Str = embed "first_board.json"

test "a board that was saved with a discarded bottle opens with that bath one-shot" {
  tab = open_tab("/")
  tab.store(:unsent, "board", first_board)
  tab.reload()
  expect tab.texts(css("article li[data-bath=fix] small")) == ["one-shot", "one-shot"]
  expect tab.texts(css("article li[data-bath=develop] small")) == ["ID-11", "ID-11"]
  expect tab.texts(css(".count, .promised")) == ["2 of 6 rolls treated", "1 reserved, 3 free"]
}

test "random clicks and keys don't break the page, or save a board that can't be read" {
  tab = open_tab("/")
  tab.run_random_steps(60)
  tab.reload()
  expect not tab.has_text(css("main"), "Your saved board couldn't be read.")
}

test "a saved board that breaks a rule is set aside, and the page says so" {
  tab = open_tab("/")
  (sound, broken) = each((`"capacity":6`, `"capacity":2`), (`"number":2`, `"number":1`))
  tab.store(:unsent, "board", first_board.replace(sound, broken))
  tab.reload()
  expect tab.has_text(css("main"), "Your saved board couldn't be read.")
}
