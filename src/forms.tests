test "a term is known by its plural, and by its singular" {
  (singular, plural) = each(
    ("Business Day", "Business Days"),
    ("Portfolio Company", "Portfolio Companies"),
    ("Tax", "Taxes"),
    ("Loss", "Losses"),
    ("Fund Expense", "Fund Expenses"),
    ("Event of Default", "Events of Default"),
    ("Attorney-in-Fact", "Attorneys-in-Fact"),
    ("Offering Memorandum", "Offering Memoranda"),
    ("Index", "Indices"),
    ("SPV", "SPVs"),
  )
  expect all(name_key(singular)).has(name_key(plural))
  expect all(name_key(plural)).has(name_key(singular))
}

expect all("Business Day").has("BUSINESS DAYS")
expect not all("Business Day").has("business day")
expect name_key("Manager’s\n Fee") == name_key("Manager's Fee")
