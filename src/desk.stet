// The draft and the way that it's being looked at. There are no ports here.
import ./analysis { Analysis }
import ./draft { Draft, Edit }
import ./page { Extent, Motion, Page }
import ./problems { Problem }

// The desk is copied for each key, so what's large is shared.
pub type Desk {
  pub readonly draft: Draft,
  pub readonly terms: Frozen<Analysis>,
  pub readonly problems: Frozen<List<Problem>>,
  pub readonly page: Page = Page {},
}

pub type Command = change(Edit) | move(Motion)

pub fn Desk.new(take text: Text) -> Desk {
  terms = Analysis(text)
  Desk { draft: Draft(text), problems: Frozen.of(problems.find(terms)), terms: Frozen.of(terms) }
}

pub fn Desk.apply(edit self, command: Command) {
  match command {
    :change(action) => @change(action)
    :move(motion) => @draft.move_to(@page.destination(@draft, motion))
  }

  @page.follow(@draft)
}

fn Desk.change(edit self, action: Edit) {
  @draft.apply(action)
  @terms = Frozen.of(Analysis(@draft.text))
  @problems = Frozen.of(problems.find(@terms.value))
  @page.goal_column = none
}

pub fn Desk.resize(edit self, columns: Extent, height: Extent) {
  if columns == @page.columns and height == @page.height { return }

  @page = Page { columns, height, top: @page.top }
  @page.follow(@draft)
}
