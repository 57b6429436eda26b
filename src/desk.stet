// The draft and the way that it's being looked at. There are no ports here.
import ./draft { Draft, Edit }

pub type Desk { pub readonly draft: Draft }

pub type Command = change(Edit)

pub fn Desk.new(take text: Text) -> Desk { Desk { draft: Draft(text) } }

pub fn Desk.apply(edit self, command: Command) {
  match command {
    :change(action) => @draft.apply(action)
  }
}
