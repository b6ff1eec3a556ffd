import test_tabs { css, open_tab }
import ./visits { grave_address }

with test_tabs

test "every screen fits a phone and a tablet" {
  set_time_limit(120s)
  tab = open_tab("/")
  for width in [360, 800] {
    tab.resize(width, 800)
    for address in [
      "/", "/graves", grave_address("Yew Walk 3"), "/people", "/people/36", "/rules",
    ] {
      tab.visit(address)
      expect not tab.overflows_horizontally(css("html"))
    }
  }
}

test "no wandering about the page makes it panic" {
  set_time_limit(120s)
  open_tab(grave_address(each("Yew Walk 3", "Chapel Green 2"))).run_random_steps(60)
}
