// What can cover the ring: the help, the prompt that keeps the act under a name, and the book.
import extra/term_ui as ui
import ./app { App }
import ./book { Entry, Problem }

const dialog_width = 64

// A longer list scrolls, so that the lines above and below the ring stay in sight.
const list_rows = 14

const help = """
  A landing on the seesaw throws whoever is on its other end.
  Catch every throw. When everyone and everything comes back to
  the same state without a fall, your routine is endless.
  Then add hoops, and keep more bodies aloft, for more applause.

  arrows, hjkl  move the cursor      HJKL   move it further
  p             add a platform       m      pick up or let go
  t             add a trampoline     r      aim or retime a prop
  o             add a hoop           x      remove a prop
  u             take back an edit    U      redo it
  s             keep the act         b      open the book of acts
  space         pause                f      fast forward
  .             step by one tick     ,      step back by one tick
  q             quit

  Press ? or Esc to go back to the ring.
  """

pub type Dialog = help | prompt(Prompt) | listing(Listing)

// The name prompt, which can go on to ask before it replaces an act.
pub data Prompt { typed: Text = "", problem: Problem? = none, is_confirming: Bool = false }

// The open book, which can go on to ask before it deletes the selected act.
pub data Listing { selected: Size = 0, is_confirming: Bool = false }

// Shows a dialog, and returns it as it's left, or none once it's closed.
pub fn show(edit state: App, take dialog: Dialog) -> Dialog? {
  match take dialog {
    :help => show_help()
    :prompt(prompt) => ask_for_name(edit state, prompt)
    :listing(listing) => show_book(edit state, listing)
  }
}

fn show_help() -> Dialog? {
  var is_open = true
  ui.dialog("help", "The Perpetual Tumbling Act", width: :fixed(70), () => {
    for line in help.lines() { ui.label(line) }
    if ui.is_pressed(:char('?')) or ui.is_pressed(:escape) { is_open = false }
    if ui.is_pressed(:char('q')) { ui.quit() }
  })

  if is_open { :help } else { none }
}

fn ask_for_name(edit state: App, take prompt: Prompt) -> Dialog? {
  var is_open = true
  ui.dialog("prompt", "Keep this act", width: :fixed(dialog_width), () => {
    name = copy prompt.typed.trim_chars(" ")
    var is_accepted = false
    if prompt.is_confirming {
      if confirm("Replace \"{name}\"?") is some(is_yes) {
        (is_accepted, prompt.is_confirming) = (is_yes, false)
      }
    } else {
      ui.row(gap: 1, () => {
        ui.label("Name:")
        if ui.text_input("name", edit prompt.typed) {
          prompt.problem = none
          prompt.is_confirming = state.book.has_named(name)
          is_accepted = not prompt.is_confirming
        }
      })

      ui.label(prompt_hint(prompt.problem))
    }

    if is_accepted {
      state.keep_act(name) catch problem { prompt.problem = problem }
      is_open = prompt.problem is not none
    }

    if ui.is_pressed(:escape) { is_open = false }
  })

  if is_open { :prompt(prompt) } else { none }
}

table prompt_hint(problem: Problem?) -> Str {
  none                 => "Enter keeps it in the book, and Esc goes back to the ring."
  some(:blank_name)    => "A name can't be blank."
  some(:long_name)     => "A name can't have more than 20 characters."
  some(:odd_character) => "A name can only have printable ASCII characters."
  some(:reserved_name) => "That name is reserved for an entry that keeps itself."
  some(:full)          => "The book is full. Replace or delete one of its 30 acts."
}

fn show_book(edit state: App, take listing: Listing) -> Dialog? {
  var is_open = true
  entries = state.book.entries()
  ui.dialog("book", "The book of acts", width: :fixed(dialog_width), () => {
    rows = min(entries.size, list_rows)
    listing.selected = ui.list("acts", entries.size, listing.selected, height: :fixed(rows), i => {
      ui.label(entry_line(entries[i], i == listing.selected))
    })

    if entries.get(listing.selected) is some(entry) {
      ui.separator()
      can_delete = state.book.has_named(entry.name)
      if listing.is_confirming {
        if confirm("Delete \"{entry.name}\"?") is some(is_yes) {
          if is_yes { state.delete_act(entry.name) }
          listing.is_confirming = false
        }
      } else {
        ui.label(listing_hint(can_delete))
      }

      if can_delete and ui.is_pressed(:char('x')) { listing.is_confirming = true }
      if ui.is_pressed(:enter) {
        state.bring_back_from_book(entry.kept.act)
        is_open = false
      }
    } else {
      ui.label("The book is empty. Press Esc, and then s to keep an act.")
    }

    if ui.is_pressed(:escape) { is_open = false }
    if ui.is_pressed(:char('q')) { ui.quit() }
  })

  if is_open { :listing(listing) } else { none }
}

// It never says ENDLESS, since the rating is only what the file says.
fn entry_line(entry: Entry, is_selected: Bool) -> Text {
  mark = if is_selected { "›" } else { " " }
  props = entry.kept.act.rig.props.size.with_noun("prop", "props")
  rating = if entry.kept.rating is some(points) { "{points} applause/s" } else { "" }
  "{mark} {entry.name.pad_end(book.max_name_size)}  {props.pad_end(8)}  {rating}"
}

table listing_hint(can_delete: Bool) -> Str {
  true  => "↑↓ choose  Enter bring back  Esc close  x delete"
  false => "↑↓ choose  Enter bring back  Esc close"
}

// Returns true at a y, and false at any other key. Esc and Ctrl-C are left to do their usual work.
fn confirm(question: Str) -> Bool? {
  ui.label("{question} (y/n)")
  var answer: Bool? = none
  ui.intercept_keys(event => {
    if event is :key(key, mods) and key is not :escape and not mods.has_ctrl {
      answer = key == :char('y')
    }

    answer is not none
  })

  answer
}
