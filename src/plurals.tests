test "each guess is a form that the draft's reader knows" {
  (one, many) = each(
    ("Investor", "Investors"),
    ("Party", "Parties"),
    ("Business Day", "Business Days"),
    ("Tax", "Taxes"),
    ("Loss", "Losses"),
    ("Branch", "Branches"),
    ("Tranche", "Tranches"),
    ("SPV", "SPVs"),
    ("Event of Default", "Events of Default"),
    ("Statement of Accounts", "Statements of Accounts"),
    ("Attorney-in-Fact", "Attorneys-in-Fact"),
    ("Follow-on Investment", "Follow-on Investments"),
    ("Add-on", "Add-ons"),
  )
  expect in_number(one, true) == many and in_number(many, false) == one
  expect in_number(one, false) == one and in_number(many, true) == many
  expect forms.inflections(forms.name_key(one)).has(forms.name_key(many))
  expect forms.is_plural_of(forms.name_key(many), forms.name_key(one))
  expect not forms.is_plural_of(forms.name_key(one), forms.name_key(many))
}

expect in_number("Bonus", true) == "Bonuses" and in_number("Tax Basis", true) == "Tax Bases"
expect forms.is_plural_of("Memoranda", "Memorandum") and not forms.is_plural_of("Basis", "Bases")
