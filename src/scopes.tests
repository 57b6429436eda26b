import ./division

const draft = "ARTICLE I\n1.1 Terms.\n1.1.1 It is here.\n2. Costs\nSchedule A\n2. Rates"

// Reads a phrase as if it were written in Section 1.1.1.
fn scope_of(phrase: Str) -> Text {
  words = tokens.split(draft)
  sections = Outline(words, division.split(words).0, draft.size)
  here = draft.cut_text("here").0.size
  setting = Setting {
    outline: sections,
    paragraph: Span { start: here, end: here + 4 },
    definition: Span { start: here, end: here + 4 },
    label: "Section 1.1.1",
  }

  match among(tokens.split(phrase), setting) {
    none => "no limit"
    some(:general) => "general"
    some(:limited(label, _)) => label
    some(:unknown(written)) => "unknown: {written}"
  }
}

expect scope_of("For purposes of this Section,") == "Section 1.1"
expect scope_of("As used in this subsection,") == "Section 1.1.1"
expect scope_of("Despite that, solely in this Article,") == "Article I"
expect scope_of("For the purposes of Section 2 only,") == "Section 2"
expect scope_of("In Section 2 of Schedule A,") == "Schedule A, Section 2"
expect scope_of("In Section 2 of this Agreement,") == "Section 2"
expect scope_of("For purposes of this definition,") == "one paragraph of Section 1.1.1"
expect scope_of("In this Agreement,") == "general"

expect scope_of("In Section 9,") == "unknown: Section 9"
expect scope_of("In this Schedule,") == "unknown: this Schedule"
expect scope_of("In Sections 1 and 2, the term") == "unknown: Sections 1 and 2"
expect scope_of("In Section 1.1 and Section 2,") == "unknown: Section 1.1 and Section 2"

expect scope_of("Except for purposes of Section 2,") == "no limit"
expect scope_of("As provided in Section 2,") == "no limit"
expect scope_of("For purposes of Section 704(b) of the Code,") == "no limit"
expect scope_of("The sums in clause (a) and in clause (b)") == "no limit"
expect scope_of("The sums (a) here and (b) in Section 2") == "no limit"
