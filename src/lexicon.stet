// Looks up the words of a clause among the defined terms.
import unicode
import ./definitions { Definition }
import ./forms
import ./headings
import ./precedence { Fit, Match, Meaning }
import ./span { TokenSpan }
import ./tokens { Token }

// Each form of each term has its meanings. So that a search knows when to stop, the first words of
// a form are keys too, and may have no meanings.
pub type Lexicon { meanings: Map<Text, List<Meaning>> }

// A stray is a term that's written outside the section that defines it.
pub data Matches { uses: List<Match>, strays: List<Match> }

spec fn have_own_limits(meanings: Map<Text, List<Meaning>>, defined: [Definition]) -> Bool {
  every _, own in meanings {
    every meaning in own {
      meaning.definition < defined.size
        and meaning.limit == defined[meaning.definition].scope.limit()
    }
  }
}

pub spec fn Lexicon.is_of(self, defined: [Definition]) -> Bool {
  have_own_limits(@meanings, defined)
}

// Whether each match is to a definition that holds where it's written.
pub spec fn are_in_scope(matches: [Match], words: [Token], defined: [Definition]) -> Bool {
  every found in matches {
    found.definition < defined.size
      and found.words.start < words.size
      and defined[found.definition].holds_at(words[found.words.start].start)
  }
}

pub fn Lexicon.new(defined: [Definition]) -> Lexicon {
  claim result.is_of(defined)

  var meanings = Map<Text, List<Meaning>>()
  for number, definition in defined {
    invariant have_own_limits(meanings, defined)

    for key in forms.all(definition.key) {
      invariant have_own_limits(meanings, defined)

      for end, byte in key.bytes {
        invariant have_own_limits(meanings, defined)

        if byte == ' ' { _ = meanings.get_or_insert(key[..end], []) }
      }

      meaning = Meaning {
        definition: number,
        limit: definition.scope.limit(),
        fit: fit_of(key, definition.key),
      }

      meanings.get_or_insert(key, []).push(meaning)
    }
  }

  Lexicon { meanings }
}

fn fit_of(form: Str, key: Str) -> Fit {
  if form == key { :exact } else if form == unicode.upper(key) { :in_capitals } else { :inflected }
}

pub fn Lexicon.has(self, key: Str) -> Bool {
  @meanings.get(key) is some(meanings) and not meanings.is_empty()
}

// The definition that a key would have at an offset.
pub fn Lexicon.governing(self, key: Str, offset: Size) -> Size? {
  precedence.governing(try @meanings.get(key), offset)?.definition
}

// `is_name` marks the words that name a term in its definition, and so aren't a use of any. Nor is
// a part of one of the `proper_names`, which are in order.
pub fn Lexicon.matches(
  self,
  words: [Token],
  is_name: [Bool],
  proper_names: [TokenSpan],
) -> Matches {
  claim precedence.are_in_order(result.uses)
  claim every defined: [Definition] {
    if @is_of(defined) { are_in_scope(result.uses, words, defined) }
  }

  var governed = List<Match>(), strays = List<Match>(), key = ""
  for start, first in words {
    invariant every defined: [Definition] {
      if @is_of(defined) { are_in_scope(governed, words, defined) }
    }

    if first.is_lowercase() { continue }

    key.clear()
    for last in start..words.size {
      if is_name[last] { break }
      forms.add_to_key(edit key, words[last])
      meanings = @meanings.get(key) else break

      // "Article IV" is no use of the term "Articles".
      if meanings.is_empty()
          or (last == start and headings.named_number(words, start) is not none) {
        continue
      }

      span = TokenSpan { start, end: last + 1 }
      if is_part_of_one(span, proper_names) { continue }

      match precedence.governing(meanings, first.start) {
        some(meaning) => governed.push(Match { words: span, definition: meaning.definition })
        none => strays.push(Match { words: span, definition: meanings[0].definition })
      }
    }
  }

  // A term has no meaning outside its section, so it doesn't displace a shorter one there.
  uses = precedence.longest(governed, words.size).sorted_by(found => found.words.start)
  if not strays.is_empty() {
    winners = Set.of(precedence.longest(governed + strays, words.size))
    strays.retain(stray => winners.has(stray))
  }

  Matches { uses, strays }
}

fn is_part_of_one(part: TokenSpan, names: [TokenSpan]) -> Bool {
  name = names.get(names.partition_point(each => each.start <= part.start) - 1) else return false
  part.end <= name.end and part != name
}
