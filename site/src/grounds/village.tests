// Grounds, with a large register whose blank dates link every family.
import test_tabs { css }
import ../rules/helpers { village }
import ../visits { open_with }

with test_tabs

// A test's build takes most of a minute over the answers. test/screens.py times the real one.
test "Grounds can be visited again and again with 2,000 related people and no births dated" {
  set_time_limit(300s)
  tab = open_with(village(250, 100, 10), "/rules")
  for _ in 0..3 {
    tab.click("Grounds")
    expect tab.count(css(".plot")) == 250 and tab.count(css("#wanted li")) == 206
    tab.click("Rules")
  }
}
