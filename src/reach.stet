// The clauses that a change to a definition would reach.
import unicode
import ./analysis { Analysis, Use }
import ./entry { Entry, flatten }
import ./links { Search }

// How much of a clause is quoted around the term, in characters.
const quoted_before = 30
const quoted_in_all = 110

// A clause is reached through one of its uses, whose definition is at `position` in the search.
pub data Contact { use: Use, position: Size }

pub data Reach { search: Search, contacts: List<Contact> }

// Whether this is exactly what a change to a definition would reach.
pub spec fn Reach.is_of(self, changed: Size, terms: Analysis) -> Bool {
  @leaves_none_out(changed, terms)
    and @makes_none_up(changed, terms)
    and @has_true_chains(changed, terms)
    and are_one_per_clause(@contacts)
}

// A clause is listed if any chain of definitions, however long, leads from a term in it to the one
// that's changed.
pub spec fn Reach.leaves_none_out(self, changed: Size, terms: Analysis) -> Bool {
  every use in terms.uses {
    if terms.links.leads(use.definition, changed) {
      any contact in @contacts { contact.use.clause == use.clause }
    }
  }
}

// A clause is only listed for a term that's in it, and that leads to the one that's changed.
pub spec fn Reach.makes_none_up(self, changed: Size, terms: Analysis) -> Bool {
  every contact in @contacts {
    terms.uses.has(contact.use) and terms.links.leads(contact.use.definition, changed)
  }
}

// They're in the draft's order too.
pub spec fn are_one_per_clause(contacts: [Contact]) -> Bool {
  every i in 0..contacts.size {
    every j in 0..i { contacts[j].use.clause < contacts[i].use.clause }
  }
}

// The search leads from each contact's term to the one that's changed, as `Reach.chain` needs.
pub spec fn Reach.has_true_chains(self, changed: Size, terms: Analysis) -> Bool {
  terms.links.is_search_against(@search)
    and @search.reached[0] == changed
    and every contact in @contacts {
      @search.reached.get(contact.position) == contact.use.definition
    }
}

// Returns a contact for each clause, in the draft's order. It's the clause's most direct one.
pub fn find(terms: Analysis, changed: Size) -> Reach {
  require changed < terms.links.targets.size
  claim result.is_of(changed, terms)

  search = terms.links.dependents(changed)
  Reach { contacts: contacts_among(terms.uses, search.reached), search }
}

fn contacts_among(uses: [Use], reached: [Size]) -> List<Contact> {
  claim every use in uses {
    if reached.has(use.definition) {
      any contact in result { contact.use.clause == use.clause }
    }
  }

  claim if analysis.are_in_order(uses) { are_one_per_clause(result) }
  claim every contact in result {
    uses.has(contact.use) and reached.get(contact.position) == contact.use.definition
  }

  var positions = Map<Size, Size>(), contacts = List<Contact>()
  for position, definition in reached {
    invariant every earlier in reached[..position] { positions.has(earlier) }
    invariant every known, place in positions { reached.get(place) == known }

    positions[definition] = position
  }

  for at, use in uses {
    invariant every earlier in uses[..at] {
      if positions.has(earlier.definition) {
        any contact in contacts { contact.use.clause == earlier.clause }
      }
    }

    invariant if analysis.are_in_order(uses) {
      are_one_per_clause(contacts)
        and every contact in contacts { at > 0 and contact.use.clause <= uses[at - 1].clause }
    }

    position = positions.get(use.definition) else continue
    if edit contacts.last() is some(last) and last.use.clause == use.clause {
      if position < last.position { last = Contact { use, position } }
    } else {
      contacts.push(Contact { use, position })
    }
  }

  contacts
}

// The definitions through which a clause is reached, from the term that's written in it.
fn Reach.chain(self, at: Size) -> List<Size> {
  require at < @contacts.size
  claim every terms: Analysis {
    every changed: Size {
      if @is_of(changed, terms) {
        terms.links.is_chain(result)
          and result[0] == @contacts[at].use.definition
          and result[result.size - 1] == changed
      }
    }
  }

  @search.chain_from(@contacts[at].position)
}

pub fn Reach.entry(self, at: Size, terms: Analysis) -> Entry {
  contact = @contacts[at]
  var lines: List<Text> = [quotation(terms, contact.use)]
  if contact.position > 0 { lines.push("Through {terms.chain_text(@chain(at))}") }

  Entry { title: title(terms, contact.use), lines, offset: contact.use.span.start }
}

// Hundreds of definitions may share one section's number, so a clause in one is known by its term.
fn title(terms: Analysis, use: Use) -> Text {
  place = terms.place(use.clause)
  within = terms.definitions.last_where(definition => definition.meaning.has(use.span.start))
  if within is some(definition) { "{place}, in “{definition.name}”" } else { place }
}

// The words around a use.
fn quotation(terms: Analysis, use: Use) -> Text {
  clause = terms.clauses[use.clause].span
  before = terms.text[clause.start..use.span.start]
  lead = if before.size <= quoted_before {
    before
  } else {
    before.last_bytes(quoted_before).cut(' ').1 else ""
  }

  text = flatten(terms.text[use.span.start - lead.size..clause.end])
  unicode.truncate(if lead.size < before.size { "…{text}" } else { text }, quoted_in_all)
}
