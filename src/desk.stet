// The draft and the way that it's being looked at. There are no ports here.
import ./draft { Draft, Edit }
import ./page { Extent, Motion, Page }

pub type Desk { pub readonly draft: Draft, pub readonly page: Page = Page {} }

pub type Command = change(Edit) | move(Motion)

pub fn Desk.new(take text: Text) -> Desk { Desk { draft: Draft(text) } }

pub fn Desk.apply(edit self, command: Command) {
  match command {
    :change(action) => @change(action)
    :move(motion) => @draft.move_to(@page.destination(@draft, motion))
  }

  @page.follow(@draft)
}

fn Desk.change(edit self, action: Edit) {
  @draft.apply(action)
  @page.goal_column = none
}

pub fn Desk.resize(edit self, columns: Extent, height: Extent) {
  if columns == @page.columns and height == @page.height { return }

  @page = Page { columns, height, top: @page.top }
  @page.follow(@draft)
}
