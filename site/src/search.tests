import test_tabs { css, open_tab }

test "the search goes to a grave or a person, and ignores accents" with test_tabs {
  set_time_limit(120s)
  tab = open_tab("/rules")
  for (query, heading) in [("ines ferr", "Inês Ferreira"), ("yew 3", "The Whitlock grave")] {
    tab.type("Find a grave or a person", query)
    tab.press("enter")
    expect tab.texts(css("h1")) == [heading]
  }
}
