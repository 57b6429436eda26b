// The words in which a sentence says that definitions are to come. There are three tests, since
// something different rests on each.
import ./tokens { Token, is_at }

const pointers: [Str; 3] = ["below", "following", "these"]

// These suggest a list of definitions wherever they are in a sentence.
const list_words: [Str; 2] = ["definitions", "meanings"]

// These are too common to do so unless they come after "the following".
const term_words: [Str; 5] = ["definition", "expressions", "term", "terms", "words"]

pub fn points_ahead(sentence: [Token]) -> Bool { sentence.any(word => word.is_one_of(pointers)) }

// This is enough to keep a list with the clause above it, so even "on the following terms" will do.
pub fn hints_at_list(sentence: [Token]) -> Bool {
  has_list_word(sentence) or any at in 0..sentence.size {
    is_at(sentence, at, ["following"]) and is_at(sentence, at + 1, ["terms"])
  }
}

// This lets a full stop do a colon's job, so a mere mention of definitions won't do.
pub fn announces_terms(sentence: [Token]) -> Bool {
  points_ahead(sentence) and (has_list_word(sentence) or names_following_terms(sentence))
}

// This lets a limit come late in its sentence, where most references are no limits. So it takes
// "the following", and "on the following terms" is about a bargain.
pub fn names_following_terms(sentence: [Token]) -> Bool {
  any at in 0..sentence.size {
    sentence[at].is_one_of(["following"])
      and is_at(sentence, at - 1, ["the"])
      and not is_at(sentence, at - 2, ["on", "upon"])
      and sentence[at + 1..].first_items(3)
        .any(word => word.is_one_of(term_words) or word.is_one_of(list_words))
  }
}

fn has_list_word(sentence: [Token]) -> Bool { sentence.any(word => word.is_one_of(list_words)) }
