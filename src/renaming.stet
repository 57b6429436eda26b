// The questions that a rename asks, up to its preview. Nothing here can change the draft.
import text_search
import ./analysis { Analysis }
import ./comparison { Objection }
import ./forms
import ./plan { Plan }
import ./plurals
import ./respelling { Answers }
import ./span { Span }
import ./target { Target }
import ./tokens

pub type Stage = name | other_number | article | preview(Frozen<Plan>)

// `objection` is to the latest answer.
pub type Renaming {
  pub readonly target: Frozen<Target>,
  pub readonly stage: Stage = :name,
  pub readonly answers: Answers = Answers {},
  pub readonly objection: Objection? = none,
}

pub fn Renaming.new(take target: Target) -> Renaming { Renaming { target: Frozen.of(target) } }

// What Enter accepts if nothing has been typed.
pub fn Renaming.offer(self) -> Text {
  match @stage {
    :name | :preview(_) => ""
    :other_number => plurals.in_number(@answers.name, not @answers.is_plural)
    :article => if text_search.fold(@answers.name).bytes is ['a' | 'e' | 'i' | 'o' | 'u', ..] {
      "an"
    } else {
      "a"
    }
  }
}

// Goes on to the next question that's needed, or else to the preview.
pub fn Renaming.answer(edit self, typed: Str, terms: Analysis) {
  words = tokens.split(typed)
  given = if words.is_empty() { @offer() } else { tokens.spelling(words) }
  @objection = none
  match @stage {
    :name => @take_name(given, terms)
    :other_number => @take_other_number(given, terms)
    :article => @take_article(given, terms)
    :preview(_) => {}
  } catch objection {
    @objection = objection
  }
}

fn Renaming.take_name(edit self, name: Str, terms: Analysis) {
  if name.is_empty() { fail Objection { reason: "The name can't be empty." } }

  if @target.is_missing() {
    _ = plan.meant_uses(@target.value, name, terms)
    @answers = Answers { name, is_plural: plurals.looks_plural(name) }
  } else {
    check_is_new_term(name, @target.value)
    check_is_free(name, @target.is_plural, @target.value, terms)
    @answers = Answers { name, is_plural: @target.is_plural }
  }

  if @target.places.any(place => place.is_plural != @answers.is_plural) {
    @stage = :other_number
  } else {
    @go_on_from_forms(terms)
  }
}

fn Renaming.take_other_number(edit self, form: Str, terms: Analysis) {
  (name, is_plural) = (@answers.name, not @answers.is_plural)
  (key, own) = (forms.name_key(form), forms.name_key(name))

  // With only one number to go by, that of a missing phrase such as "Net Proceeds" is a guess.
  is_form = if key == own {
    plurals.looks_plural(name) == is_plural
      or @target.places.all(place => place.is_plural == is_plural)
  } else {
    forms.inflections(own).has(key)
  }

  if not is_form {
    fail Objection {
      reason: "“{form}” wouldn't be read as the {number_word(is_plural)} of “{name}”.",
    }
  }

  check_is_free(form, is_plural, @target.value, terms)
  @answers.other = form
  @go_on_from_forms(terms)
}

pub fn number_word(is_plural: Bool) -> Str {
  if is_plural { "plural" } else { "singular" }
}

fn Renaming.go_on_from_forms(edit self, terms: Analysis) {
  if respelling.needs_article(@target.value, @answers, terms) {
    @stage = :article
  } else {
    @preview(terms)
  }
}

fn Renaming.take_article(edit self, given: Str, terms: Analysis) {
  article = given.lower_ascii()
  if article is not "a" | "an" { fail Objection { reason: "“{given}” isn't “a” or “an”." } }

  @answers.article = article
  @preview(terms)
}

fn Renaming.preview(edit self, terms: Analysis) {
  // If the rename as a whole is refused, it's the name that has to change.
  @stage = :name
  @stage = :preview(Frozen.of(Plan(@target.value, @answers, terms)))
}

fn check_is_new_term(name: Str, target: Target) {
  if name == target.name { fail Objection { reason: "“{name}” is its name already." } }

  trial = Analysis("“{name}” means one.\n\nIt pays the {name} now.")
  if not (trial.definitions is [only] and only.name == name and trial.uses.size == 1) {
    fail Objection {
      reason: "“{name}” wouldn't be read as a term. Begin it with a capital, and leave out any quotes.",
    }
  }
}

// Fails if a definition that's to be given this form has the scope of one that has it already,
// even as the plural beside its name.
fn check_is_free(form: Str, is_plural: Bool, target: Target, terms: Analysis) {
  names: List<(Span, Size)> = List.filled_by(
    terms.definitions.size,
    number => (terms.definitions[number].name_span, number),
  ) + terms.repeats.map(repeat => (repeat.span, repeat.definition))
  renamed =
    Set.of(target.places.filter(place => place.is_plural == is_plural).map(place => place.span))
  limits = names
    .filter(
      ((span, number)) => renamed.has(span) and terms.definitions[number].scope is not :unknown(_)
    )
    .map(((_, number)) => terms.definitions[number].scope.limit())
  for (span, number) in names {
    if not target.definitions.has(number)
        and limits.has(terms.definitions[number].scope.limit())
        and forms.name_key(span.of(terms.text)) == forms.name_key(form) {
      fail Objection {
        reason: "“{terms.title(number)}” is already defined in {terms.place_of(number)}.",
      }
    }
  }
}
