// The three lists that can be shown beside the draft. Their entries are only written out when
// they're on the screen.
import text_search
import ./analysis { Analysis }
import ./entry { Entry }
import ./glossary { Headword }
import ./problems { Agenda }
import ./reach { Reach }
import ./subject { Subject }

pub type Topic = glossary | problems | reach(Subject)

// `lost` is the reach of a definition that has since been removed.
pub type Listing = glossary(List<Headword>) | problems(Agenda) | reach(Reach) | lost

// Whether this is the list that a topic asks for, in this draft.
pub spec fn Listing.is_of(self, topic: Topic, terms: Analysis) -> Bool {
  match topic {
    :glossary => self is :glossary(_)
    :problems => self is :problems(agenda) and agenda.is_of(terms)
    :reach(subject) => if subject.definition is some(number) {
      self is :reach(found) and found.is_of(number, terms)
    } else {
      self is :lost
    }
  }
}

pub fn Listing.new(topic: Topic, terms: Analysis) -> Listing {
  claim result.is_of(topic, terms)

  match topic {
    :glossary => :glossary(glossary.headwords(terms))
    :problems => :problems(Agenda(terms))
    :reach(subject) => :reach(reach.find(terms, subject.definition else return :lost))
  }
}

pub fn Listing.size(self) -> Size {
  match self {
    :glossary(headwords) => headwords.size
    :problems(agenda) => agenda.listed.size
    :reach(found) => found.contacts.size
    :lost => 0
  }
}

pub fn Listing.entry(self, at: Size, terms: Analysis) -> Entry {
  match self {
    :glossary(headwords) => headwords[at].entry(terms)
    :problems(agenda) => agenda.listed[at].entry(terms)
    :reach(found) => found.entry(at, terms)
    :lost => panic("an empty list has no entries")
  }
}

pub fn Listing.when_empty(self) -> Str {
  match self {
    :glossary(_) => "Nothing is defined yet. Try: \"Business Day\" means a weekday."
    :problems(_) => "There's nothing to settle."
    :reach(_) => "No clause relies on this definition."
    :lost => "This definition is no longer where it was."
  }
}

// The glossary's first entry that begins with a letter.
pub fn Listing.find_initial(self, letter: Char, terms: Analysis) -> Size? {
  :glossary(headwords) = self else return none
  initial = text_search.fold("{letter}")
  headwords.find_where(
    headword => text_search.fold(terms.definitions[headword.definition].name).starts_with(initial)
  )
}
