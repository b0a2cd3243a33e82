import test_tabs { css, open_tab }

with test_tabs

test "the page fits a phone, and still says what's assumed" {
  tab = open_tab("/")
  tab.resize(390, 800)
  expect not tab.overflows_horizontally(css("html"))
  expect not tab.overflows_horizontally(css(".nesting"))
  expect tab.texts(css("[data-label='P-103'] .tag")) == ["Assumed"]
}

test "no run of clicks and typing breaks the page" {
  set_time_limit(120s)
  tab = open_tab("/")
  tab.run_random_steps(80)
}
