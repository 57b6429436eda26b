// What each key asks the desk to do.
import extra/tui { Event, Key, Mods }
import ./desk { Command }

pub fn command_for(event: Event) -> Command? {
  match event {
    :paste(text) => :change(:insert(text))
    :key(:char(char), :plain) => :change(:insert("{char}"))
    :key(key, mods) => bound_command(key, mods)
    else => none
  }
}

table bound_command(key: Key, mods: Mods) -> Command? {
  :enter     | :plain        => :change(:new_line)
  :tab       | :plain        => :change(:insert("\t"))
  :backspace | :plain        => :change(:delete_before)
  :delete    | :plain        => :change(:delete_after)
  :char('z') | :ctrl         => :change(:undo)
  :char('y') | :ctrl         => :change(:redo)
  :left      | :plain        => :move(:left)
  :right     | :plain        => :move(:right)
  :left      | :ctrl or :alt => :move(:word_left)
  :right     | :ctrl or :alt => :move(:word_right)
  :up        | :plain        => :move(:up)
  :down      | :plain        => :move(:down)
  :page_up   | :plain        => :move(:page_up)
  :page_down | :plain        => :move(:page_down)
  :home      | :plain        => :move(:row_start)
  :end       | :plain        => :move(:row_end)
  :home      | :ctrl         => :move(:draft_start)
  :end       | :ctrl         => :move(:draft_end)
  :char('u') | :ctrl         => :unfold
  :char('b') | :ctrl         => :fold
  :escape    | :plain        => :close
  _          | _             => none
}
