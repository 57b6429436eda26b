// Writes definitions in brackets from a plan, and compares their meanings, reach and circles with
// what the plan says.
import ./analysis { Analysis }
import ./reach

table Sequel | text: Str       | runs_on: Bool {
  equal_to   | "equal to"      | true
  amount     | "in an amount"  | true
  a_rate     | "at a rate"     | true
  the_rate   | "at the rate"   | true
  calculated | "calculated"    | true
  computed   | "computed"      | true
  determined | "determined"    | true
  consisting | "consisting of" | true
  commencing | "commencing"    | true
  beginning  | "beginning"     | true
  other_verb | "shall be"      | false
  near_miss  | "in an account" | false
  late       | "not equal to"  | false
}

// Section n has an item (a) that defines "Fee n", and perhaps "Sum n" in the same brackets. Each
// u8 picks a term to write: before the brackets, after the second name, after the brackets, in a
// list that completes the sentence, and in what comes next.
data Section {
  before: u8?,
  has_second: Bool,
  inside: u8?,
  has_comma: Bool,
  sequel: Sequel,
  after: u8?,
  has_list: Bool,
  listed: u8?,
  later: u8?,
}

type Plan = List<Section> where 1 <= it.size <= 5

fn names(plan: Plan) -> List<Text> {
  var all = List<Text>()
  for at, section in plan {
    all.push("Fee{at}")
    if section.has_second { all.push("Sum{at}") }
  }

  all
}

fn phrase(pick: u8?, terms: [Text]) -> Text {
  if pick is some(number) { "the {terms[number % terms.size]}" } else { "cash" }
}

// Returns the draft, and the meaning that each name should have.
fn written(plan: Plan) -> (Text, List<Text>) {
  terms = names(plan)
  var text = "", meanings = List<Text>()
  for at, section in plan {
    before = "It pays {phrase(section.before, terms)}"
    second = if section.has_second {
      " and the “Sum{at}”, with {phrase(section.inside, terms)}"
    } else {
      ""
    }

    bracketed = "{before} (the “Fee{at}”{second})"
    rest = if section.has_list {
      ":\n(i) {phrase(section.listed, terms)}; plus\n(ii) costs."
    } else {
      "."
    }

    sentence = "{bracketed}{if section.has_comma { "," } else { "" }} {section.sequel.text} {phrase(section.after, terms)}{rest}"
    next = "It keeps {phrase(section.later, terms)}."
    text.add(
      "{at + 1}. Terms\n(a) {sentence}{if section.has_list { "" } else { " {next}" }}\n(b) {next}\n"
    )

    meanings.push(if section.sequel.runs_on { sentence } else { before })
    if section.has_second {
      meanings.push(if section.sequel.runs_on { sentence } else { bracketed })
    }
  }

  (text, meanings)
}

// A term is used after "the", where its name is after a quote.
fn mentions(text: Str, term: Str) -> Bool { text.contains("the {term}") }

// A second name in brackets depends on the first.
fn is_second_name(term: Str, first: Str) -> Bool {
  term.starts_with("Sum") and first == term.replace("Sum", "Fee")
}

test "a meaning has all of its words, and its reach and circles follow from them" (plan: Plan) {
  (text, meanings) = written(plan)
  all = names(plan)
  terms = Analysis(text)
  expect terms.definitions.map(each => copy each.meaning.of(text)) == meanings

  for changed, name in all {
    var leaning = List<Text>()
    for _ in all {
      for at, meaning in meanings {
        if (leaning + [name]).any(
          term => mentions(meaning, term) or is_second_name(all[at], term)
        ) {
          leaning.push_unique(all[at])
        }
      }
    }

    expect terms.use_counts()[changed] == text.count("the {name}")
    expect (terms.circle_of(changed) is not none) == leaning.has(name)
    expect reach.find(terms, changed).contacts
        .map(contact => terms.clauses[contact.use.clause].span.of(text))
      == text.lines().filter(line => (leaning + [name]).any(term => mentions(line, term)))
  }
}
