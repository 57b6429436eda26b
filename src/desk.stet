// The draft and the way that it's being looked at. There are no ports here.
import text_search
import ./acceptance
import ./analysis { Analysis }
import ./draft { Draft, Edit, Splice }
import ./listing { Topic }
import ./missing { Missing }
import ./notes
import ./page { Extent, Motion, Page }
import ./pane { Pane }
import ./plan { Plan }
import ./problems { Agenda }
import ./reading { Reading }
import ./subject { Subject }
import ./target { Target }
import ./unfolding { Unfolding }

// The desk is copied for each key, so what's large is shared.
pub type Desk {
  pub readonly draft: Draft,
  pub readonly terms: Frozen<Analysis>,
  pub readonly problem_count: Size,
  pub readonly page: Page = Page {},
  pub readonly reading: Frozen<Reading>? = none,
  pub readonly pane: Pane? = none,
}
  // What's shown about the terms is never left over from an earlier text.
  claim @terms.text == @draft.text
  claim if @pane is some(pane) { pane.listing.is_of(pane.topic, @terms.value) }
  claim @problem_count == Agenda(@terms.value).listed.size

pub type Command =
  | change(Edit)
  | mark_as_name
  | accept
  | move(Motion)
  | find(Text)
  | unfold
  | fold
  | go_to_definition
  | show_glossary
  | show_problems
  | show_reach
  | switch_focus
  | select_initial(Char)
  | go_to_selected
  | close

// Why a command did nothing.
pub table Refusal | message: Str {
  no_term         | "Put the caret on a defined term first."
  no_missing_term | "Choose a missing term first, in the draft or in the list of problems."
  no_problem      | "Choose a problem first, in the list of problems."
  circular        | "A circle is always shown, so it can't be accepted."
  harmful_note    | "That can't be accepted, since its note would be misread or change a meaning."
  not_found       | "That isn't in the draft."
  fully_unfolded  | "There's nothing more to unfold."
}

pub fn Desk.new(take text: Text) -> Desk {
  terms = Analysis(text)
  Desk { draft: Draft(text), problem_count: Agenda(terms).listed.size, terms: Frozen.of(terms) }
}

pub fn Desk.apply(edit self, command: Command) {
  // Only an edit changes the draft.
  claim command is :change(_) | :mark_as_name | :accept or @draft.text == old @draft.text

  // Unfolding doesn't even move the caret, or leave anything to undo.
  claim if command is :unfold | :fold | :close { identical(@draft, old @draft) }

  // The reach that's shown is that of the definition at the caret, whatever others are like it.
  claim if command is :show_reach {
    match (old @terms).definition_at(old @draft.caret) {
      some(number) => succeeds
        and if @pane is some(pane) {
          pane.listing.value is :reach(found) and found.is_of(number, @terms.value)
        } else {
          // The same key closes it again.
          (old @pane) is some(pane)
            and pane.has_focus
            and pane.topic is :reach(subject)
            and subject.definition == number
        }
      none => fails
    }
  }

  match command {
    :change(action) => @change((edit draft) => draft.apply(action))
    :mark_as_name => @mark_as_name()
    :accept => @accept()
    :move(motion) => @move(motion)
    :find(query) => @find(query)
    :unfold => @unfold()
    :fold => @fold()
    :go_to_definition => @go_to(@terms.definitions[@definition_at_caret()].name_span.start)
    :show_glossary => @show(:glossary)
    :show_problems => @show(:problems)
    :show_reach => @show(:reach(Subject(@definition_at_caret(), @terms.value)))
    :switch_focus => if edit @pane is some(pane) { pane.has_focus = not pane.has_focus }
    :select_initial(letter) => @select_initial(letter)
    :go_to_selected => if @pane is some(pane) and pane.selected_entry(@terms.value) is some(entry) {
      @go_to(entry.offset)
    }
    :close => if @reading is none { @pane = none } else { @reading = none }
  }

  @page.follow(@draft)
}

fn Desk.mark_as_name(edit self) {
  place = if @pane is some(pane) and pane.has_focus {
    pane.selected_entry(@terms.value)?.offset
  } else {
    @draft.caret
  }

  missing = @missing_at(place else fail Refusal.no_missing_term) else fail Refusal.no_missing_term
  note = @terms.notes.last_closed(:names)
  (at, addition) = notes.Kind.names.addition(@draft.text, note, missing.phrase.name)
  @change((edit draft) => draft.insert_at(at, addition))
}

fn Desk.accept(edit self) {
  // The notes gain the chosen problem's heading, and no meaning, use or reach changes.
  claim if succeeds {
    acceptance.reads_the_same((old @terms).value, @terms.value)
      and (old @pane) is some(shown)
      and shown.selected_problem() is some(chosen)
      and acceptance.gains_only(chosen.key((old @terms).value), (old @terms).value, @terms.value)
  } else {
    identical(self, old self)
  }

  pane = @pane else fail Refusal.no_problem
  if not pane.has_focus { fail Refusal.no_problem }

  problem = pane.selected_problem() else fail Refusal.no_problem
  if not problem.can_be_accepted() { fail Refusal.circular }

  heading = problem.entry(@terms.value).title
  accepted = acceptance.of(heading, @draft, @terms.value) else fail Refusal.harmful_note
  next = pane.position_after_accepting(@terms.value)
  @change((edit draft) => {
    draft = accepted.draft
    accepted.splice
  })

  if edit @pane is some(refreshed) { refreshed.select(next, @terms.value) }
}

fn Desk.missing_at(self, offset: Size) -> Missing? {
  try @terms.missing.first_where(each => each.spans.any(span => span.touches(offset)))
}

// What Ctrl-E would rename.
pub fn Desk.target(self) -> Target {
  terms = @terms.value
  if @pane is some(pane) and pane.has_focus {
    if pane.selected_definition() is some(number) { return target.of_definition(number, terms) }
    if pane.selected_missing() is some(found) { return target.of_missing(found, terms) }
  }

  if @missing_at(@draft.caret) is some(found) { return target.of_missing(found, terms) }

  number = terms.definition_at(@draft.caret)
    else terms.repeats.first_where(repeat => repeat.span.touches(@draft.caret))?.definition
  target.of_definition(number else fail Refusal.no_term, terms)
}

pub fn Desk.rename(edit self, plan: Plan) {
  claim @draft.text == plan.rewrite.after
  claim @draft.last_rename() is some(last) and last.before == old @draft.text

  @change((edit draft) => draft.rename(plan.rewrite))
  @page.follow(@draft)
}

fn Desk.change(edit self, action: fn(edit Draft) -> Splice) {
  splice = action(edit @draft)
  @terms = Frozen.of(Analysis(@draft.text))
  @problem_count = Agenda(@terms.value).listed.size
  if edit @pane is some(pane) { pane.refresh(splice, @terms.value) }
  if splice.rename is some(rewrite) { @page.top = rewrite.offset(@page.top) }
  @page.goal_column = none
  @reading = none
}

fn Desk.move(edit self, motion: Motion) {
  if edit @pane is some(pane) and pane.has_focus { return pane.move(motion, @terms.value) }
  if edit @reading is some(shown) and shown.edit_value(reading => reading.scroll(motion)) { return }

  @reading = none
  @draft.move_to(@page.destination(@draft, motion))
}

// Goes to the next match, and starts again from the top after the last.
fn Desk.find(edit self, query: Str) {
  starts = text_search.find_all(@draft.text, query).map(found => found.start)
  next = starts.first_where(start => start > @draft.caret) else starts.first()
  @go_to(next else fail Refusal.not_found)
}

fn Desk.unfold(edit self) {
  if @reading is some(shown) {
    var unfolding = shown.unfolding
    if not unfolding.deepen(@terms.value) { fail Refusal.fully_unfolded }
    @read(unfolding)
  } else {
    (root, term) = @terms.term_at(@draft.caret) else fail Refusal.no_term
    @read(Unfolding(root, term))
  }

  @focus_draft()
}

fn Desk.fold(edit self) {
  var unfolding = @reading?.unfolding else return
  if unfolding.fold() { @read(unfolding) } else { @reading = none }
}

fn Desk.read(edit self, take unfolding: Unfolding) {
  @reading = Frozen.of(Reading(unfolding, @terms.value, @page))
}

pub fn Desk.is_in_pane(self) -> Bool { @pane is some(pane) and pane.has_focus }

fn Desk.focus_draft(edit self) {
  if edit @pane is some(pane) { pane.has_focus = false }
}

fn Desk.definition_at_caret(self) -> Size {
  @terms.definition_at(@draft.caret) else fail Refusal.no_term
}

// The key that opens a list goes back to it from the draft, and closes it from within.
fn Desk.show(edit self, take topic: Topic) {
  if edit @pane is some(pane) and pane.topic == topic {
    if pane.has_focus { @pane = none } else { pane.has_focus = true }
  } else {
    @pane = Pane(topic, @terms.value)
  }
}

fn Desk.select_initial(edit self, letter: Char) {
  edit pane = @pane else return
  if pane.listing.find_initial(letter, @terms.value) is some(position) {
    pane.select(position, @terms.value)
  }
}

fn Desk.go_to(edit self, offset: Size) {
  @reading = none
  @focus_draft()
  @draft.move_to(offset)
  @page.center_on_caret(@draft)
}

pub fn Desk.resize_pane(edit self, columns: Extent, height: Extent) {
  if edit @pane is some(pane) { pane.resize(columns, height, @terms.value) }
}

pub fn Desk.resize(edit self, columns: Extent, height: Extent) {
  claim identical(@draft, old @draft)

  if columns == @page.columns and height == @page.height { return }

  @page = Page { columns, height, top: @page.top }
  @page.follow(@draft)
  if @reading is some(shown) { @read(shown.unfolding) }
}
