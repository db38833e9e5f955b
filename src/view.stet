// What the screen shows, and what each key does.
import extra/term_ui as ui
import extra/tui { Frame, Key, Style }
import ./app { App, Command, Listing, Prompt }
import ./dialogs
import ./drawing { Ink }
import ./picture
import ./ring { Cell }
import ./scoreboard

const key_line = "p/t/o add  m move  x remove  u undo  s keep  b book  f fast  ? help  q quit"

pub const help = """
  A landing on the seesaw throws whoever is on its other end.
  Catch every throw. When everyone and everything comes back to
  the same state without a fall, your routine is endless.
  Then add hoops, and keep more bodies aloft, for more applause.

  arrows, hjkl  move the cursor      HJKL   move it further
  p             add a platform       m      pick up or let go
  t             add a trampoline     r      aim or retime a prop
  o             add a hoop           x      remove a prop
  u             take back an edit    U      redo it
  s             keep the act         b      open the book of acts
  space         pause                f      fast forward
  .             step by one tick     ,      step back by one tick
  q             quit

  Press ? or Esc to go back to the ring.
  """

const editing_keys: List<(Key, Command)> = [
  (:left, :move(-1, 0)),
  (:right, :move(1, 0)),
  (:up, :move(0, 1)),
  (:down, :move(0, -1)),
  (:char('h'), :move(-1, 0)),
  (:char('l'), :move(1, 0)),
  (:char('k'), :move(0, 1)),
  (:char('j'), :move(0, -1)),
  (:char('H'), :move(-8, 0)),
  (:char('L'), :move(8, 0)),
  (:char('K'), :move(0, 4)),
  (:char('J'), :move(0, -4)),
  (:char('p'), :add(:platform)),
  (:char('t'), :add(:trampoline(:level))),
  (:char('o'), :add(:hoop(0))),
  (:char('r'), :turn),
  (:char('x'), :remove),
  (:char('m'), :grab_or_release),
  (:char('u'), :take_back),
  (:char('U'), :redo),
]

pub fn show(edit state: App) {
  // Alt keys do nothing. This comes first, so that no dialog can take one for its plain key.
  ui.intercept_keys(event => event is :key(_, mods) and mods.has_alt)

  is_waiting = state.is_showing_help or state.is_using_book()
  if ui.every("tick", 1s / app.ticks_per_second) and not is_waiting { state.run_frame() }
  for (key, command) in editing_keys {
    if ui.is_pressed(key) { state.obey(command) }
  }

  if ui.is_pressed(:char(' ')) { state.toggle_pace(:paused) }
  if ui.is_pressed(:char('f')) { state.toggle_pace(:fast) }
  if ui.is_pressed(:char('.')) { state.single_step() }
  if ui.is_pressed(:char(',')) { state.step_back() }
  if ui.is_pressed(:char('s')) { state.prompt = Prompt {} }
  if ui.is_pressed(:char('b')) { state.listing = Listing {} }
  if ui.is_pressed(:char('?')) { state.is_showing_help = true }
  if ui.is_pressed(:char('q')) { ui.quit() }

  ui.canvas((edit frame) => place(edit frame, draw_page(state), state.cursor))
  if state.is_showing_help { show_help(edit state) }
  if state.prompt is some(prompt) { state.prompt = dialogs.ask_for_name(edit state, prompt) }
  if state.listing is some(listing) { state.listing = dialogs.show_book(edit state, listing) }
}

fn show_help(edit state: App) {
  ui.dialog("help", "The Perpetual Tumbling Act", width: :fixed(70), () => {
    for line in help.lines() { ui.label(line) }
    if ui.is_pressed(:char('?')) or ui.is_pressed(:escape) { state.is_showing_help = false }
    if ui.is_pressed(:char('q')) { ui.quit() }
  })
}

pub fn draw_page(state: App) -> Frame {
  // Every event draws the page, so a state that couldn't be drawn would freeze the act.
  claim never panics

  var page = Frame.new((ring.columns, ring.rows + 5))
  scoreboard.draw_header(edit page, 0, state)
  page.put_frame(0, 1, picture.draw(state))
  scoreboard.draw_crowd(edit page, ring.rows + 1, state)
  scoreboard.draw_verdict(edit page, ring.rows + 2, state)
  scoreboard.draw_hint(edit page, ring.rows + 3, state)
  scoreboard.put_line(edit page, ring.rows + 4, key_line, Ink.rope.on(:night))
  page
}

// Centers the page in a large terminal. In a small one, it scrolls to follow the cursor.
fn place(edit frame: Frame, page: Frame, cursor: Cell) {
  claim never panics

  left = offset(frame.columns, page.columns, cursor.column)
  top = offset(frame.rows, page.rows, ring.rows - cursor.row)
  for row in 0..frame.rows {
    frame.put(0, row, " ".repeat(frame.columns), Ink.white.on(:night))
  }

  for row, runs in page.runs() {
    frame.put(left, top + row, "", Style {})
    for run in runs { frame.append(run.text, run.style) }
  }
}

fn offset(room: Int, needed: Int, focus: Int) -> Int {
  if room >= needed { (room - needed) / 2 } else { (room / 2 - focus).clamp(room - needed, 0) }
}
