import test_tabs { css, open_tab }
import ../driver { drop_file, valley_coverage }

with test_tabs

test "the example that's offered can be read back" {
  tab = open_tab("/")
  tab.click("Use my own")
  tab.click("Download an example")
  drop_file(tab, "example.csv", tab.downloads()[0].text())
  expect tab.texts(css(".preview [role=status]")) == [valley_coverage]
}

test "the example is in her own scale" {
  tab = open_tab("/")
  tab.click("°F")
  tab.click("Use my own")
  tab.click("Download an example")
  expect tab.downloads()[0].text().lines()[0].ends_with("date,low °F,high °F")
}
