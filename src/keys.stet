// What each key asks the desk to do.
import extra/tui { Event, Key, Mods }
import ./desk { Command }

pub fn command_for(event: Event, is_in_pane: Bool) -> Command? {
  // Keys that are meant for a list never end up in the draft.
  claim if is_in_pane and result is some(:change(action)) { action is :undo | :redo }

  match event {
    :paste(text) if not is_in_pane => :change(:insert(text))
    :key(key, :plain) if is_in_pane => pane_command(key) else bound_command(key, :plain)
    :key(key, :plain) => typing_command(key) else bound_command(key, :plain)
    :key(key, mods) => bound_command(key, mods)
    else => none
  }
}

table typing_command(key: Key) -> Command? {
  :char(char) => :change(:insert("{char}"))
  :enter      => :change(:new_line)
  :tab        => :change(:insert("\t"))
  :backspace  => :change(:delete_before)
  :delete     => :change(:delete_after)
  _           => none
}

table pane_command(key: Key) -> Command? {
  :char(letter) => :select_initial(letter)
  :enter        => :go_to_selected
  :tab          => :switch_focus
  _             => none
}

table bound_command(key: Key, mods: Mods) -> Command? {
  :char('z') | :ctrl         => :change(:undo)
  :char('y') | :ctrl         => :change(:redo)
  :left      | :plain        => :move(:left)
  :right     | :plain        => :move(:right)
  :left      | :ctrl or :alt => :move(:word_left)
  :right     | :ctrl or :alt => :move(:word_right)
  :up        | :plain        => :move(:up)
  :down      | :plain        => :move(:down)
  :page_up   | :plain        => :move(:page_up)
  :page_down | :plain        => :move(:page_down)
  :home      | :plain        => :move(:row_start)
  :end       | :plain        => :move(:row_end)
  :home      | :ctrl         => :move(:draft_start)
  :end       | :ctrl         => :move(:draft_end)
  :char('u') | :ctrl         => :unfold
  :char('b') | :ctrl         => :fold
  :char('n') | :ctrl         => :mark_as_name
  :char('k') | :ctrl         => :accept
  :char('d') | :ctrl         => :go_to_definition
  :char('g') | :ctrl         => :show_glossary
  :char('p') | :ctrl         => :show_problems
  :char('r') | :ctrl         => :show_reach
  :char('t') | :ctrl         => :switch_focus
  :escape    | :plain        => :close
  _          | _             => none
}
