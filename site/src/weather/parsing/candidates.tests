// None stands for a column that can't be the low.
test "each kind of name has its fit" {
  (name, fit) = each(
    ("Low", some(Fit.plain)),
    ("TMIN", Fit.plain),
    ("Outdoor Min Temp °F", Fit.plain),
    ("Overnight Low", Fit.likely),
    ("Garden Low", Fit.likely),
    ("Shed Min Temp", Fit.elsewhere),
    ("Day Min Temp", Fit.elsewhere),
    ("Orchard Low", Fit.unclear),
    ("Out Lo", Fit.unclear),
    ("Min and Max Temp", Fit.unclear),
    ("Soil Min Temp", none),
    ("Willow", none),
  )

  found = candidates_for(:low, [name, "Low"]) else panic("the second is plain")
  expect found.first_where(it => it.position == 0)?.fit == fit
}
