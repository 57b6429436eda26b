// A list beside the draft, with its selection. An entry may be taller than the pane, as a long
// circle can be, so moving down scrolls through the rest of an entry before it leaves it.
import extra/tui
import ./analysis { Analysis }
import ./draft { Splice }
import ./entry { Entry }
import ./listing { Listing, Topic }
import ./missing { Missing }
import ./page { Extent, Motion }
import ./problems { Problem }

pub const indent = 2

pub type Pane {
  pub readonly topic: Topic,
  pub readonly listing: Frozen<Listing>,
  pub readonly selected: Size = 0,
  pub has_focus: Bool = true,
  columns: Extent = 40,
  height: Extent = 20,
  // The entry at the top, and how many of its rows have scrolled away.
  first: Size = 0,
  hidden_rows: Size = 0,
}

pub data Row { text: Text, entry: Size, is_title: Bool }

pub fn Pane.new(take topic: Topic, terms: Analysis) -> Pane {
  claim result.topic == topic and result.listing.is_of(topic, terms)

  Pane { listing: Frozen.of(Listing(topic, terms)), topic }
}

// `terms` are those of the edited draft.
pub fn Pane.refresh(edit self, splice: Splice, terms: Analysis) {
  claim @listing.is_of(@topic, terms)

  if @topic is :reach(subject) { @topic = :reach(subject.after(splice, terms)) }
  chosen = @selected_definition()
  @listing = Frozen.of(Listing(@topic, terms))

  // A rename leaves each definition its number, but may move it in the glossary.
  if splice.rename is not none
      and @listing.value is :glossary(headwords)
      and headwords.find_where(headword => headword.definition == chosen) is some(position) {
    @selected = position
  }

  @select(@selected, terms)
}

// The one that's chosen, if this is the glossary.
pub fn Pane.selected_definition(self) -> Size? {
  if @listing.value is :glossary(headwords) { headwords.get(@selected)?.definition } else { none }
}

pub fn Pane.selected_problem(self) -> Problem? {
  :problems(agenda) = @listing.value else return none
  try agenda.listed.get(@selected)
}

pub fn Pane.selected_missing(self) -> Missing? {
  if @selected_problem() is some(:missing(phrase)) { phrase } else { none }
}

// Where the next problem will be, once those with the chosen one's heading have left the list.
pub fn Pane.position_after_accepting(self, terms: Analysis) -> Size {
  :problems(agenda) = @listing.value else panic("a problem is chosen")
  key = agenda.listed[@selected].key(terms)
  agenda.listed[..@selected].count(problem => problem.key(terms) != key)
}

pub fn Pane.resize(edit self, columns: Extent, height: Extent, terms: Analysis) {
  if columns == @columns and height == @height { return }

  (@columns, @height) = (columns, height)
  @select(@selected, terms)
}

pub fn Pane.selected_entry(self, terms: Analysis) -> Entry? {
  if @selected < @listing.size() { @listing.entry(@selected, terms) } else { none }
}

// Selects the nearest entry to a position, and scrolls as little as it takes to show it.
pub fn Pane.select(edit self, position: Int, terms: Analysis) {
  @selected = max(min(position, @listing.size() - 1), 0)
  @hidden_rows = 0

  var top = @selected, used = @rows_of(@selected, terms).size
  while top > @first {
    used += @rows_of(top - 1, terms).size
    if used > @height { break }
    top -= 1
  }

  @first = top
}

pub fn Pane.move(edit self, motion: Motion, terms: Analysis) {
  has_more_below = @rows_of(@selected, terms).size - @hidden_rows > @height
  on_screen = Set.of(@visible_rows(terms).map(row => row.entry)).size
  match motion {
    :down if has_more_below => @hidden_rows += 1
    :page_down if has_more_below => @hidden_rows += @height
    :up if @hidden_rows > 0 => @hidden_rows -= 1
    :down => @select(@selected + 1, terms)
    :up => @select(@selected - 1, terms)
    :page_down => @select(@selected + on_screen, terms)
    :page_up => @select(@selected - on_screen, terms)
    :row_start | :draft_start => @select(0, terms)
    :row_end | :draft_end => @select(@listing.size(), terms)
    :left | :right | :word_left | :word_right => {}
  }
}

fn Pane.rows_of(self, at: Size, terms: Analysis) -> List<Row> {
  if at >= @listing.size() { return [] }

  shown = @listing.entry(at, terms)
  wrap(shown.title, @columns).map(text => Row { text, entry: at, is_title: true })
    + shown.lines
      .flat_map(line => wrap(line, max(@columns - indent, 1)))
      .map(text => Row { text, entry: at, is_title: false })
}

fn wrap(text: Str, columns: Size) -> List<Text> {
  tui.wrap([tui.Run { text }], columns).map(runs => runs.map(run => run.text[..]).join(""))
}

pub fn Pane.visible_rows(self, terms: Analysis) -> List<Row> {
  var rows = List<Row>()
  for at in @first..@listing.size() {
    if rows.size >= @hidden_rows + @height { break }
    rows.append(@rows_of(at, terms))
  }

  rows[@hidden_rows..].first_items(@height)
}
