import test_tabs { BrowserTab, css, open_tab, role }
import ../driver { add_variety, click_beside_dialog, fill_in_variety, names_shown, open_farm }

with test_tabs

fn first_name(tab: BrowserTab) -> Text { names_shown(tab)[0] }

test "a new variety is tried like any other, and is shown on the shelf where it lands" {
  tab = open_farm()
  tab.type(css(".catalog input[type=search]"), "carrot")
  tab.click("Add a variety")
  fill_in_variety(tab, " Gran's runner ", "Bean", "60")
  expect tab.is_visible("Left blank, they're estimated at 600.")
  tab.click("Add it")
  expect tab.is_visible("Too risky (25)") and first_name(tab) == "Gran's runner"
  expect tab.texts(css(".tally")) == ["Ripe in 3 of 4 seasons. Lost 1 to a late frost."]
  tab.reload()
  expect tab.texts(css(".panel h2")) == ["Gran's runner"]
}

test "degree-days that she knows are read in her scale, and used in place of the estimate" {
  tab = open_farm()
  tab.click("°F")
  tab.click("Add a variety")
  fill_in_variety(tab, "Quick", "Bean", "60")
  expect tab.is_visible("It grows above 50 °F, and dies at 32 °F.")
  expect tab.is_visible("Left blank, they're estimated at 1,080.")
  tab.type(css("dialog label:has(.estimate) input"), "126")
  tab.click("Add it")

  // That's 70 in Celsius, which is reached on the eve of the May frost.
  expect tab.texts(css(".facts dd"))[2] == "30 May"
  expect first_name(tab) == "Quick" and tab.is_visible("Ripen in time (13)")
}

test "a form that's half filled or wrong adds nothing" {
  tab = open_tab("/")
  add_variety(tab, " ", "Tomato", "60")
  expect tab.texts(role(:alert)).has("Give the variety a name.")
  fill_in_variety(tab, "Mine", "Tomato", "")
  tab.click("Add it")
  expect tab.is_visible("Give the days to maturity from the packet.")
  for days in ["0", "366", "soon"] {
    fill_in_variety(tab, "Mine", "Tomato", days)
    tab.click("Add it")
  }

  fill_in_variety(tab, "SUNGOLD", "Tomato", "60")
  tab.click("Add it")
  expect tab.is_visible("That variety is already in the catalog.")
  tab.click("Cancel")
  expect tab.texts(css(".headline strong")) == ["22 of 36"]
}

test "a stray click beside the dialog doesn't lose a variety that's half filled in" {
  tab = open_tab("/")
  tab.click("Add a variety")
  tab.type("Name", "Gran's runner")
  click_beside_dialog(tab)
  expect tab.value("Name") == "Gran's runner"
  tab.press("escape")
  expect not tab.is_visible("Name")
}

test "only her own varieties can be removed, and that can be undone" {
  tab = open_tab("/")
  expect not tab.is_visible("Remove this variety")
  add_variety(tab, "Mine", "Pea", "60")
  tab.click("Remove this variety")
  expect tab.texts(css(".headline strong")) == ["22 of 36"]
  tab.click("Undo")
  expect tab.texts(css(".headline strong")) == ["23 of 37"]
  expect tab.texts(css(".panel h2")) == ["Mine"]
}

test "a double click on Remove doesn't take her next variety too" {
  tab = open_tab("/")
  for name in ["First", "Second"] { add_variety(tab, name, "Pea", "60") }
  tab.double_click("Remove this variety")
  expect tab.texts(css(".headline strong")) == ["23 of 37"] and first_name(tab) == "First"
}

test "no tab offers to remove a variety that she didn't pick" {
  (one, other) = (open_tab("/"), open_tab("/"))
  for name in ["First", "Second", "Third"] { add_variety(one, name, "Pea", "60") }
  one.click(each("First", "Second", "Third"))
  expect other.is_visible("Remove this variety")
  one.click("Remove this variety")
  expect not one.is_visible("Remove this variety") and not other.is_visible("Remove this variety")
  one.reload()
  expect not one.is_visible("Remove this variety")
}

test "another crop may have a name that's taken, and removing that one leaves her others" {
  tab = open_tab("/")
  add_variety(tab, "Mine", "Pea", "60")
  tab.click("Add a variety")
  fill_in_variety(tab, "Sungold", "Pea", "60")
  expect tab.is_visible("It grows above 4 °C, and dies at −5 °C.")
  tab.click("Add it")
  expect tab.texts(css(".headline strong")) == ["24 of 38"]
  tab.click("Remove this variety")
  expect tab.texts(css(".headline strong")) == ["23 of 37"] and first_name(tab) == "Mine"
}

test "a name that a spreadsheet would run as a formula is plain text in the seed list" {
  tab = open_tab("/")
  add_variety(tab, "=1+1", "Pea", "60")
  tab.click("Download my seed list")
  expect tab.downloads()[0].text().lines()[1].starts_with(`"Pea","'=1+1",`)
}

test "two tabs that are adding at once keep both varieties, but not the same one twice" {
  (one, other) = (open_tab("/"), open_tab("/"))
  other.click("Add a variety")
  fill_in_variety(other, "Mine", "Pea", "60")
  add_variety(one, "Mine", "Pea", "60")
  other.click("Add it")
  expect other.is_visible("That variety is already in the catalog.")
  other.type("Name", "Yours")
  other.click("Add it")
  expect names_shown(one)[..2] == ["Yours", "Mine"]
}
