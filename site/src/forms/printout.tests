import test_tabs { BrowserTab, css }
import ../visits { enter_consent, open_grave, start_request }

with test_tabs

fn printed(tab: BrowserTab) -> List<Text> {
  tab.click("Print consent forms")
  tab.set_printing(true)
  tab.texts(css(".sheet"))
}

fn form(signer: Str, buried: Str, grave: Str) -> Text {
  "Alder Hill Cemetery Consent to a burial I, {signer}, consent to the burial of {buried} in the grave at {grave}. Signature Date"
}

test "a form is printed for each person who's awaited, and nothing else is" {
  set_time_limit(120s)
  tab = open_grave("Chapel Green 2")
  expect printed(tab)
    == ["Elena Brandt", "Marcus Brandt"].map(it => form(it, "Paul Brandt", "Chapel Green 2"))
  others: List<Text> = ["The Marchetti grave", "A new burial", "Close"]
  expect not others.any(it => tab.is_visible(it))

  tab.set_printing(false)
  expect others.all(it => tab.is_visible(it))
  tab.click("Close")
  tab.set_printing(true)
  expect tab.count(css(".sheet")) == 0 and tab.is_visible("The Marchetti grave")
}

test "no form is printed for someone untraced, or once only they are awaited" {
  set_time_limit(120s)
  tab = open_grave("Orchard 2")
  start_request(tab, "Una Sobol")
  enter_consent(tab, "Halina Reyes")
  expect printed(tab) == [form("Tessa Sobol", "Una Sobol", "Orchard 2")]
  tab.set_printing(false)
  tab.click("Close")
  enter_consent(tab, "Tessa Sobol")
  expect not tab.is_visible("Print consent forms")
}
