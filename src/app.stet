// The desk together with its file, and the questions that opening, saving and quitting ask.
import io
import ./desk { Command, Desk }
import ./renaming { Renaming }
import ./storage { DraftFile }

// The ways of leaving a draft.
pub type Departure = quit | open_another

pub type Dialog =
  | unsaved(Departure)
  | open
  | save_as
  | find
  | help
  | overwrite(DraftFile)
  | rename(Renaming)

pub data App {
  desk: Desk,
  file: DraftFile?,
  dialog: Dialog? = none,
  // What's been typed in a dialog.
  answer: Text = "",
  last_query: Text = "",
  // A message that's shown until the next key.
  notice: Text = "",
  has_quit: Bool = false,
}

const outside_folder = "Give a name within the working folder, such as drafts/lpa.txt."

pub fn App.new(take file: DraftFile?) -> App { App { desk: Desk(file?.contents else ""), file } }

pub fn App.is_saved(self) -> Bool { @desk.draft.text == (@file?.contents else "") }

// Whether the draft is one that could be left, since its file was last seen to hold the same text.
spec fn App.is_in_file(self) -> Bool {
  if @file is some(file) and file.contents is some(contents) {
    contents == @desk.draft.text
  } else {
    @desk.draft.text.size == 0
  }
}

spec fn App.is_leaving(self) -> Bool { @has_quit or @dialog is some(:open) }

pub fn App.apply(edit self, command: Command) {
  @desk.apply(command) catch refusal { @say(refusal.message) }
}

pub fn App.ask(edit self, take dialog: Dialog) {
  @dialog = dialog
  @answer.clear()
}

// An empty query repeats the last one.
pub fn App.find(edit self, query: Str) {
  if not query.is_empty() { @last_query = query }
  @dialog = none
  @apply(:find(@last_query))
}

pub fn App.begin_rename(edit self) {
  claim identical(@desk, old @desk) and identical(@file, old @file)

  target = @desk.target() catch refusal { return @say(refusal.message) }
  @ask(:rename(Renaming(target)))
}

pub fn App.answer_rename(edit self) {
  claim identical(@desk, old @desk) and identical(@file, old @file)

  if edit @dialog is some(:rename(renaming)) { renaming.answer(@answer, @desk.terms.value) }
  @answer.clear()
}

pub fn App.apply_rename(edit self) {
  // The draft becomes the text that was previewed, and nothing is saved.
  claim if (old @dialog) is some(:rename(shown)) and shown.stage is :preview(previewed) {
    @desk.draft.text == previewed.rewrite.after
  } else {
    identical(@desk, old @desk)
  }

  claim never uses files

  some(:rename(renaming)) = @dialog else return
  :preview(plan) = renaming.stage else return
  @desk.rename(plan.value)
  @say("Changed {plan.changes.size.with_noun("clause", "clauses")}. Ctrl-Z undoes it.")
  @dialog = none
}

pub fn App.leave(edit self, departure: Departure) {
  // Unsaved work is asked about, and saved work isn't.
  claim if not (old self).is_leaving() { @is_leaving() == @is_in_file() }

  if @is_saved() { @leave_anyway(departure) } else { @ask(:unsaved(departure)) }
}

pub fn App.leave_anyway(edit self, departure: Departure) {
  match departure {
    :quit => @has_quit = true
    :open_another => @ask(:open)
  }
}

pub fn App.save_and_leave(edit self, departure: Departure) {
  claim if not (old self).is_leaving() { @is_leaving() == @is_in_file() }
  claim @desk.draft.text == old @desk.draft.text

  @save()
  if @is_saved() { @leave_anyway(departure) }
}

pub fn App.open(edit self, name: Str) {
  var file = DraftFile.named(name) else return @say(outside_folder)
  file.read() catch e { return @say("Can't open {e.unquoted()}") }
  self = App(file)
}

pub fn App.save(edit self) {
  if @file is some(file) { @save_to(file) } else { @ask(:save_as) }
}

pub fn App.save_as(edit self, name: Str) {
  @save_to(DraftFile.named(name) else return @say(outside_folder))
}

fn App.save_to(edit self, take file: DraftFile) {
  claim before DraftFile.save(_, text) { text == old @desk.draft.text }
  claim DraftFile.overwrite never called

  file.save(@desk.draft.text) catch e {
    return if e.reason is :changed { @ask(:overwrite(file)) } else { @report_unsaved(e) }
  }

  @report_saved(file)
}

pub fn App.overwrite(edit self, take file: DraftFile) {
  claim before DraftFile.overwrite(_, text) { text == old @desk.draft.text }

  file.overwrite(@desk.draft.text) catch e { return @report_unsaved(e) }
  @report_saved(file)
}

fn App.report_saved(edit self, take file: DraftFile) {
  @say("Saved {file.name}.")
  @file = file
  @dialog = none
}

fn App.report_unsaved(edit self, failure: io.Error) {
  @say("Not saved: {failure.unquoted()}")
  @dialog = none
}

fn App.say(edit self, message: Str) { @notice = message }
