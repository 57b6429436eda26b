// Definitions in brackets, as counsel sees them.
import ./analysis { Analysis }
import ./problems
import ./reach
import ./shown { meanings, paragraphs, reached, unfolded }
import ./unfolding { Unfolding }

fn fees(commitment: Str) -> Analysis {
  Analysis("""
    1. "Commitment" means {commitment}.
    2. The fund shall pay an annual fee (the "Management Fee") equal to 2% of Commitments.
    3. The Management Fee is paid quarterly.
    """)
}

test "a meaning runs on past its brackets to its rate" {
  terms = fees("the amount subscribed")
  found = reach.find(terms, 0)
  expect found.contacts.map(contact => terms.place(contact.use.clause))
    == ["Section 2", "Section 3"]
  expect found.entry(1, terms).lines[1] == "Through Management Fee → Commitment"
  expect terms.use_counts() == [1, 1] and problems.find(terms).is_empty()

  var unfolding = Unfolding(1, terms.uses[1].span)
  fee = " ⟦The fund shall pay an annual fee (the \"Management Fee\") equal to 2% of Commitments"
  expect unfolded(unfolding, terms) == "{fee}⟧"
  expect unfolding.deepen(terms)
  expect unfolded(unfolding, terms) == "{fee} ⟦the amount subscribed⟧⟧"
}

test "a circle may pass through a meaning that runs on" {
  terms = fees("the amount subscribed less the Management Fee")
  expect problems.find(terms).map(problem => problem.entry(terms).lines[0])
    == ["Commitment → Management Fee → Commitment"]
}

test "any other meaning stops at its brackets" {
  terms = Analysis("""
    1. Each holder (a "Partner") shall pay its Drawdown.
    2. "Drawdown" means a sum due from a Partner.
    """)
  expect meanings(terms)[0] == "Partner=Each holder" and problems.find(terms).is_empty()
}

test "a second name takes its meaning through the closing bracket" {
  terms = Analysis("""
    1. The investors listed below (the "Limited Partners" and, together with the General Partner, the "Partners") agree. "General Partner" means the manager.
    2. The Partners and the Limited Partners vote.
    """)
  expect meanings(terms) == [
    "Limited Partners=The investors listed below",
    "Partners=The investors listed below (the \"Limited Partners\" and, together with the General Partner, the \"Partners\")",
    "General Partner=the manager.",
  ]
  expect terms.use_counts() == [1, 1, 1] and problems.find(terms).is_empty()
}

test "a second name that's the first one's plural keeps what it adds" {
  terms = Analysis("""
    1. "Manager" means the adviser.
    2. The buyers (each a "Party" and, together with the Manager, the "Parties") agree.
    3. Each Party pays.
    4. The Parties vote.
    """)
  expect reach.find(terms, 0).contacts.map(contact => terms.place(contact.use.clause))
    == ["Section 2", "Section 4"]
  expect problems.find(terms).is_empty()
}

test "a second name depends on the first, without using it" {
  terms = paragraphs("""
    1. The investors (the "Limited Partners" and, with the Manager, the "Partners") agree. "Manager" means the firm.
    2. The Partners vote.
    3. The Limited Partners pay.
    """)
  expect reached(terms, 0) == ["Section 2", "Section 3"]
  expect reach.find(terms, 0).entry(0, terms).lines[1] == "Through Partners → Limited Partners"
  expect reached(terms, 1) == ["Section 2"]
  expect terms.use_counts() == [1, 1, 1] and problems.find(terms).is_empty()
}

test "a name depends on each earlier one in its own brackets, and on no other" {
  (text, targets) = each(
    ("Buyers (the “Aa”, the “Bb” and together the “Cc”) agree.", "[[], [0], [0, 1]]"),
    ("Buyers (the “Aa”) and sellers (the “Bb” and the “Cc”) agree.", "[[], [], [1]]"),
    ("A sum (the “Aa”, net of tax (the “Bb”)) is due.", "[[], []]"),
    ("A sum (the “Aa” and, with tax (the “Bb”), the “Cc”) is due.", "[[], [], [0, 1]]"),
    ("They (each a “Buyer”, the “Buyers” and, with us, the “Cc”) agree.", "[[], [0]]"),
    ("Buyers (the “Aa”) are referred to as the “Bb”.", "[[], []]"),
  )
  expect "{Analysis(text).links.targets}" == targets
}
