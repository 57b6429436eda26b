// Tells a heading such as "7 Loans" from an address such as "65 Broadway", by the numbers around
// it.
import ./clauses { Bounds }
import ./headings { Number }
import ./tokens { Token, is_at }

// `start` is its position among the draft's tokens.
data Heading { number: Number, start: Size, is_in_doubt: Bool }

// Where those clauses begin that were taken for sections, but are out of sequence.
pub fn out_of_sequence(words: [Token], parts: [Bounds]) -> Set<Size> {
  all = parts.filter_map(clause => heading_of(clause, words))

  // A long table is quick to pass, if nothing in the draft could follow most of its numbers.
  var counts = Map<Int, Int>()
  for heading in all { counts.increment(heading.number.first_count()) }

  // The latest section, and then any Article or Part that has begun since.
  var above = List<Number>(), found = Set<Size>()
  for at, heading in all {
    own = heading.number.first_count()
    has_next = (own < Int.max_value() and counts.has(own + 1)) or counts[own] > 1
    if heading.is_in_doubt
        and not above.is_empty()
        and not heading.follows_any(above)
        and not (has_next and leads_on(heading.number, above, all[at + 1..])) {
      found.add(heading.start)
      continue
    }

    if heading.number.rank is :section | :attachment { above.clear() }
    if heading.number.rank is not :attachment { above.push(heading.number) }
  }

  found
}

// With its full stop, "3. June 2027" may be a date or a caption.
fn heading_of(clause: Bounds, words: [Token]) -> Heading? {
  :numbered(number) = clause.opening else return none
  start = clause.tokens.start
  is_in_doubt = headings.is_numeric(words, start)
    and not number.key.has('.')
    and (not is_at(words, start + 1, ["."]) or headings.is_month_and_year(words, start + 2))
  Heading { number, start, is_in_doubt }
}

// Other lines that are in doubt may come before the next section.
fn leads_on(number: Number, above: [Number], below: [Heading]) -> Bool {
  for at, next in below {
    if next.number.rank is :part | :article { continue }
    if leads_to(number, next) { return true }

    is_section = not next.is_in_doubt
      or next.follows_any(above)
      or (below.get(at + 1) is some(later) and leads_to(next.number, later))
    if is_section or next.number == number { break }
  }

  false
}

fn Heading.follows_any(self, above: [Number]) -> Bool { above.any(number => @follows(number)) }

// "3M Company" doesn't follow on from Section 3.
fn Heading.follows(self, previous: Number) -> Bool {
  @number.could_follow(previous)
    and (letter(@number) <= 1 or letter(@number) == letter(previous) + 1)
}

// Nor does it lead on to Section 4.
fn leads_to(number: Number, next: Heading) -> Bool {
  next.follows(number) and (letter(number) <= 1 or letter(next.number) > 1)
}

// It's 1 for 2A, and 0 for 2.
fn letter(number: Number) -> Int {
  if number.key.bytes is [.., last] and last is 'A'..='Z' { Int(last) - Int('A') + 1 } else { 0 }
}
