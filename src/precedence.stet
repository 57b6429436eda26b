// The two rules that decide what some words mean: which definition governs them, and which of
// several overlapping terms they are.
import ./span { Span, TokenSpan }

// How closely some words spell a definition's name, from the closest.
pub type Fit = exact | in_capitals | inflected

// A definition that some words could refer to. `limit` is the part of the draft that it's limited
// to, or none if it's general.
pub data Meaning { definition: Size, limit: Span?, fit: Fit }

spec fn holds_at(meaning: Meaning, offset: Int) -> Bool {
  match meaning.limit {
    some(section) => section.start <= offset < section.end
    none => true
  }
}

// Returns the meaning that governs at an offset. Among equals, that's the closest fit, and then the
// first.
pub fn governing(meanings: [Meaning], offset: Size) -> Meaning? {
  // A section's own definition never leaks out of it, and a term never loses a meaning that it has.
  claim if result is some(chosen) { meanings.has(chosen) and holds_at(chosen, offset) }
  claim (result is none) == every meaning in meanings { not holds_at(meaning, offset) }

  // Within its section, it outranks the general definition, and that of any larger section.
  claim every meaning in meanings {
    if meaning.limit is some(section) and section.start <= offset < section.end {
      result is some(chosen)
        and chosen.limit is some(own)
        and own.end - own.start <= section.end - section.start
    }
  }

  var best: Meaning? = none
  for meaning in meanings {
    if meaning.limit is some(section) and not section.has(offset) { continue }
    if best is some(chosen) and not outranks(meaning, chosen) { continue }
    best = meaning
  }

  best
}

fn breadth(meaning: Meaning) -> Int {
  if meaning.limit is some(section) { section.size() } else { Int.max_value() }
}

fn outranks(one: Meaning, other: Meaning) -> Bool {
  breadth(one) < breadth(other)
    or (breadth(one) == breadth(other) and Int(one.fit) < Int(other.fit))
}

// Some words of a clause, by their positions in it, that spell a definition's term.
pub data Match { words: TokenSpan, definition: Size } where words.start < words.end

pub spec fn are_in_order(matches: [Match]) -> Bool {
  every i in 0..matches.size {
    every j in 0..i { matches[j].words.end <= matches[i].words.start }
  }
}

spec fn overlap(one: Match, other: Match) -> Bool {
  one.words.start < other.words.end and other.words.start < one.words.end
}

spec fn length(found: Match) -> Int { found.words.end - found.words.start }

// Settles the overlaps among matches, and returns the winners from the longest to the shortest.
// Of two that are equally long, the one that's given first wins.
pub fn longest(matches: [Match], word_count: Size) -> List<Match> {
  require matches.all(found => found.words.end <= word_count)

  // No word is read as part of two terms, and no term is made up.
  claim every i in 0..result.size {
    every j in 0..i { not overlap(result[i], result[j]) }
  }

  claim every winner in result { matches.has(winner) }

  // A match only ever loses to one that overlaps it and is at least as long.
  claim every found in matches {
    any winner in result { overlap(winner, found) and length(winner) >= length(found) }
  }

  ranked = matches.sorted_by(found => found.words.start - found.words.end)
  var winners = List<Match>(), owners: List<Size?> = List.filled(word_count, none)
  for at, found in ranked {
    invariant every word in 0..word_count {
      if owners[word] is some(owner) { owner < winners.size and winners[owner].words.has(word) }
    }

    invariant every i in 0..winners.size {
      every word in winners[i].words.start..winners[i].words.end {
        word < word_count and owners[word] == i
      }
    }

    invariant every i in 0..winners.size {
      every j in 0..i { not overlap(winners[i], winners[j]) }
    }

    invariant every winner in winners {
      every later in at..ranked.size { length(winner) >= length(ranked[later]) }
    }

    invariant every earlier in ranked[..at] {
      any winner in winners {
        overlap(winner, earlier) and length(winner) >= length(earlier)
      }
    }

    if owners[found.words.start..found.words.end].any(owner => owner is not none) { continue }
    owners[found.words.start..found.words.end].fill(winners.size)
    winners.push(found)
  }

  winners
}
