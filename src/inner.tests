// One definition inside another.
import ./analysis { Analysis }
import ./shown { faults, paragraphs, reached }

fn meanings(terms: Analysis) -> List<Text> {
  terms.definitions.map(each => "{each.name}={each.meaning.of(terms.text)}")
}

test "an inner definition doesn't hide a circle through the outer one" {
  joiner = each("where", "provided that for purposes of this definition")
  fee = "2% of the Cost, {joiner} \"Cost\" means the price paid. It is reduced by the Rebate."
  terms =
    paragraphs("1. \"Fee\" means {fee}\n2. \"Rebate\" means half of the Fee.\n3. It pays the Fee.")
  expect meanings(terms)[..2] == ["Fee={fee}", "Cost=the price paid."]
  expect faults(terms) == ["Circular: Fee | Fee → Rebate → Fee"]
  expect reached(terms, 2) == ["Section 1, in “Fee”", "Section 2, in “Rebate”", "Section 3"]
}

test "a definition in brackets ends there, and makes up no circle" {
  fee = `2% of the Cost (where "Cost" means the price paid) less the Rebate.`
  terms =
    paragraphs("1. \"Fee\" means {fee}\n2. \"Rebate\" means half of the Cost.\n3. It pays the Fee.")
  expect meanings(terms)[..2] == ["Fee={fee}", "Cost=the price paid"]
  expect faults(terms) == [] and reached(terms, 2) == ["Section 1, in “Fee”", "Section 3"]
}

test "definitions that are joined in other ways stay side by side" {
  joiner = each(" and", ";", ", and the term")
  terms =
    paragraphs("1. \"Fee\" means 2%{joiner} \"Cost\" means the Fee plus tax.\n2. It pays the Cost.")
  expect meanings(terms) == ["Fee=2%", "Cost=the Fee plus tax."] and faults(terms) == []
}
