// What holds for the page as a whole. page_tests/ has a file for each of its jobs.
import test_tabs { css, open_tab }
import ./examples
import ./page_tests/helpers/steps { code_on, wear_example }

with test_tabs

test "whatever has a tooltip can take the focus" {
  tab = open_tab("/")
  wear_example(tab, examples.all[each(0..examples.all.size)].name)
  expect tab.count(css("[data-tip]")) > 0
  expect tab.count(css("[data-tip]:not(button):not([tabindex='0'])")) == 0
}

test "the page fits a phone" {
  set_time_limit(120s)
  tab = open_tab("/")
  tab.resize(360, 740)
  wear_example(tab, "Acolyte")
  expect not tab.overflows_horizontally(css("html"))
}

test "clicking at random never breaks the page" {
  set_time_limit(180s)
  tab = open_tab("/")
  tab.run_random_steps(60)
  tab.reload()
  expect code_on(tab).starts_with("SKIN")
}
