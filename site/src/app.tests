import test_tabs { css, open_tab }

with test_tabs

test "the first visit shows the made-up valley, with its two broken years left out" {
  tab = open_tab("/")
  expect tab.texts(css(".headline")) == ["Sown on 24 May, 22 of 36 ripen in time"]
  expect tab.texts(css(".demand-text strong")) == ["15 of 18 seasons"]
  expect tab.is_visible("18 seasons counted. 2012 and 2019 left out for missing readings.")
}

test "the choices are still there after a reload" {
  tab = open_tab("/")
  tab.type("Weather", "A warm river plain (made up)")
  tab.type("Seasons that must ripen", "9")
  tab.press_in("Sowing date", "pageup")
  before = tab.screen()
  tab.reload()
  expect tab.screen() == before
  expect tab.value("Weather") == "plain" and tab.value("Seasons that must ripen") == "9"
  expect tab.attribute("Sowing date", "aria-valuetext") == "31 May"
}
