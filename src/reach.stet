// The clauses that a change to a definition would reach.
import unicode
import ./analysis { Analysis, Use }
import ./entry { Entry, flatten }
import ./links { Search }

// How much of a clause is quoted around the term, in characters.
const quoted_before = 30
const quoted_in_all = 110

// A clause is reached through one of its uses, whose definition is at `position` in the search.
pub data Contact { use: Use, position: Size }

pub data Reach { search: Search, contacts: List<Contact> }

// Returns a contact for each clause, in the draft's order. It's the clause's most direct one.
pub fn find(terms: Analysis, changed: Size) -> Reach {
  require changed < terms.links.targets.size

  // A clause is listed if any chain of definitions, however long, leads from a term in it to the
  // one that's changed.
  claim every use in terms.uses {
    every chain: [Size] {
      if terms.links.is_chain(chain)
          and chain[0] == use.definition
          and chain[chain.size - 1] == changed {
        any contact in result.contacts { contact.use.clause == use.clause }
      }
    }
  }

  search = terms.links.dependents(changed)

  // A chain that ends at the changed definition is walked back, a link at a time, within the
  // search.
  prove every chain: [Size] {
    if terms.links.is_chain(chain) and chain[chain.size - 1] == changed {
      search.reached.has(chain[0])
    }
  } by {
    terms.links.holds_chain(search.reached, chain, 0)
  }

  Reach { contacts: contacts_among(terms.uses, search.reached), search }
}

fn contacts_among(uses: [Use], reached: [Size]) -> List<Contact> {
  claim every use in uses {
    if reached.has(use.definition) {
      any contact in result { contact.use.clause == use.clause }
    }
  }

  var positions = Map<Size, Size>(), contacts = List<Contact>()
  for position, definition in reached {
    invariant every earlier in reached[..position] { positions.has(earlier) }

    positions[definition] = position
  }

  for at, use in uses {
    invariant every earlier in uses[..at] {
      if positions.has(earlier.definition) {
        any contact in contacts { contact.use.clause == earlier.clause }
      }
    }

    position = positions.get(use.definition) else continue
    if edit contacts.last() is some(last) and last.use.clause == use.clause {
      if position < last.position { last = Contact { use, position } }
    } else {
      contacts.push(Contact { use, position })
    }
  }

  contacts
}

pub fn Reach.entry(self, at: Size, terms: Analysis) -> Entry {
  contact = @contacts[at]
  var lines: List<Text> = [quotation(terms, contact.use)]
  if contact.position > 0 {
    lines.push("Through {terms.chain_text(@search.chain_to(contact.position).reversed())}")
  }

  Entry { title: title(terms, contact.use), lines, offset: contact.use.span.start }
}

// Hundreds of definitions may share one section's number, so a clause in one is known by its term.
fn title(terms: Analysis, use: Use) -> Text {
  place = terms.place(use.clause)
  within = terms.definitions.last_where(definition => definition.meaning.has(use.span.start))
  if within is some(definition) { "{place}, in “{definition.name}”" } else { place }
}

// The words around a use.
fn quotation(terms: Analysis, use: Use) -> Text {
  clause = terms.clauses[use.clause].span
  before = terms.text[clause.start..use.span.start]
  lead = if before.size <= quoted_before {
    before
  } else {
    before.last_bytes(quoted_before).cut(' ').1 else ""
  }

  text = flatten(terms.text[use.span.start - lead.size..clause.end])
  unicode.truncate(if lead.size < before.size { "…{text}" } else { text }, quoted_in_all)
}
