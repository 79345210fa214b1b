import test_tabs
import ../driver { move_date, open_farm }

test "the seed list has the varieties that are kept, and no others" with test_tabs {
  tab = open_farm()
  move_date(tab, 8)
  tab.click("Download my seed list")
  lines = tab.downloads()[0].text().lines()
  expect lines.size == 1 + 32 and not lines.any(line => line.contains("Habanero"))

  // Sown on 1 June, Provider takes 50 days, or 65 with the cool June.
  expect lines.has(
    `Bean,Provider,1 Jun,4,4,"1 Apr to 11 Apr, 1 Jun to 22 Jul and 11 Sep to 12 Sep",20 Jul,4 Aug`
  )
  tab.press_in("Sowing date", "home")
  expect tab.is_disabled("Download my seed list")
}
