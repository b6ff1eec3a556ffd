import test_tabs { css, open_tab }
import ./visits { dossiers, enter_consent, grave_address, refusal, status, wanted }

with test_tabs

test "the README's example runs as shown" {
  set_time_limit(120s)
  tab = open_tab("/")
  tab.click(css("#requests a", showing: "Whitlock"))
  expect tab.texts(css("h1, #answer h2"))
    == ["The Whitlock grave", "Undecided, until these records are found"]
  expect wanted(tab) == ["The date of Henry Calloway’s death"]
  expect status(tab) == "Waiting for Margaret Ames, Dennis Calloway and Susan Okafor."
  enter_consent(tab, "Margaret Ames")
  expect status(tab) == "Waiting for Dennis Calloway and Susan Okafor."
  for name in ["Dennis Calloway", "Susan Okafor"] { enter_consent(tab, name) }
  expect status(tab) == "Every paper that’s needed is in. The burial can go ahead."

  tab.click("Record the burial")
  expect tab.texts(css("dialog h2")) == ["The burial of Walter Ames"]
  expect refusal(tab) == "" and tab.is_visible("1 of 4 spaces left")
  consents =
    ["Margaret Ames", "Dennis Calloway", "Susan Okafor"].map(it => "{it} Consent signed 1 Mar 2027")
  expect dossiers(tab)[2] == "{consents.join(" ")} Holders undecided at the time"
}

test "every screen fits a phone and a tablet" {
  set_time_limit(120s)
  tab = open_tab("/")
  for width in [360, 800] {
    tab.resize(width, 800)
    for address in [
      "/", "/graves", grave_address("Yew Walk 3"), "/people", "/people/36", "/rules",
    ] {
      tab.visit(address)
      expect not tab.overflows_horizontally(css("html"))
    }
  }
}

test "no wandering about the page makes it panic" {
  set_time_limit(120s)
  open_tab(grave_address(each("Yew Walk 3", "Chapel Green 2"))).run_random_steps(60)
}
