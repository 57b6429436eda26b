// The draft and the way that it's being looked at. There are no ports here.
import ./analysis { Analysis }
import ./draft { Draft, Edit }
import ./page { Extent, Motion, Page }
import ./problems { Problem }
import ./reading { Reading }
import ./unfolding { Unfolding }

// The desk is copied for each key, so what's large is shared.
pub type Desk {
  pub readonly draft: Draft,
  pub readonly terms: Frozen<Analysis>,
  pub readonly problems: Frozen<List<Problem>>,
  pub readonly page: Page = Page {},
  pub readonly reading: Frozen<Reading>? = none,
}
  // What's shown about the terms is never left over from an earlier text.
  claim @terms.text == @draft.text

pub type Command = change(Edit) | move(Motion) | unfold | fold | close

// Why a command did nothing.
pub table Refusal | message: Str {
  no_term         | "Put the caret on a defined term first."
  fully_unfolded  | "There's nothing more to unfold."
}

pub fn Desk.new(take text: Text) -> Desk {
  terms = Analysis(text)
  Desk { draft: Draft(text), problems: Frozen.of(problems.find(terms)), terms: Frozen.of(terms) }
}

pub fn Desk.apply(edit self, command: Command) {
  // Only an edit changes the draft.
  claim command is :change(_) or @draft.text == old @draft.text

  // Unfolding doesn't even move the caret, or leave anything to undo.
  claim if command is :unfold | :fold | :close { identical(@draft, old @draft) }

  match command {
    :change(action) => @change(action)
    :move(motion) => @move(motion)
    :unfold => @unfold()
    :fold => @fold()
    :close => @reading = none
  }

  @page.follow(@draft)
}

fn Desk.change(edit self, action: Edit) {
  @draft.apply(action)
  @terms = Frozen.of(Analysis(@draft.text))
  @problems = Frozen.of(problems.find(@terms.value))
  @page.goal_column = none
  @reading = none
}

fn Desk.move(edit self, motion: Motion) {
  if edit @reading is some(shown) and shown.edit_value(reading => reading.scroll(motion)) { return }

  @reading = none
  @draft.move_to(@page.destination(@draft, motion))
}

fn Desk.unfold(edit self) {
  if @reading is some(shown) {
    var unfolding = shown.unfolding
    if not unfolding.deepen(@terms.value) { fail Refusal.fully_unfolded }
    @read(unfolding)
  } else {
    (root, term) = @terms.term_at(@draft.caret) else fail Refusal.no_term
    @read(Unfolding(root, term))
  }
}

fn Desk.fold(edit self) {
  var unfolding = @reading?.unfolding else return
  if unfolding.fold() { @read(unfolding) } else { @reading = none }
}

fn Desk.read(edit self, take unfolding: Unfolding) {
  @reading = Frozen.of(Reading(unfolding, @terms.value, @page))
}

pub fn Desk.resize(edit self, columns: Extent, height: Extent) {
  claim identical(@draft, old @draft)

  if columns == @page.columns and height == @page.height { return }

  @page = Page { columns, height, top: @page.top }
  @page.follow(@draft)
  if @reading is some(shown) { @read(shown.unfolding) }
}
