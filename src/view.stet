// What the screen shows, and what each key does.
import extra/term_ui as ui
import extra/tui { Frame, Key, Style }
import ./app { App, Command }
import ./dialogs { Dialog, Listing, Prompt }
import ./drawing { Ink }
import ./pace { Pace, ticks_per_second }
import ./picture
import ./ring { Cell }
import ./scoreboard

const key_line = "p/t/o add  m move  x remove  u undo  s keep  b book  f fast  ? help  q quit"

type Action = obey(Command) | toggle_pace(Pace) | single_step | step_back | open(Dialog) | quit

// These work while no dialog is open.
const ring_keys: List<(Key, Action)> = [
  (:left, :obey(:move(-1, 0))),
  (:right, :obey(:move(1, 0))),
  (:up, :obey(:move(0, 1))),
  (:down, :obey(:move(0, -1))),
  (:char('h'), :obey(:move(-1, 0))),
  (:char('l'), :obey(:move(1, 0))),
  (:char('k'), :obey(:move(0, 1))),
  (:char('j'), :obey(:move(0, -1))),
  (:char('H'), :obey(:move(-8, 0))),
  (:char('L'), :obey(:move(8, 0))),
  (:char('K'), :obey(:move(0, 4))),
  (:char('J'), :obey(:move(0, -4))),
  (:char('p'), :obey(:add(:platform))),
  (:char('t'), :obey(:add(:trampoline(:level)))),
  (:char('o'), :obey(:add(:hoop(0)))),
  (:char('r'), :obey(:turn)),
  (:char('x'), :obey(:remove)),
  (:char('m'), :obey(:grab_or_release)),
  (:char('u'), :obey(:take_back)),
  (:char('U'), :obey(:redo)),
  (:char(' '), :toggle_pace(:paused)),
  (:char('f'), :toggle_pace(:fast)),
  (:char('.'), :single_step),
  (:char(','), :step_back),
  (:char('s'), :open(:prompt(Prompt {}))),
  (:char('b'), :open(:listing(Listing {}))),
  (:char('?'), :open(:help)),
  (:char('q'), :quit),
]

// `refresh_book` is called as the prompt or the book opens, to take in what other copies have kept.
pub fn show(edit state: App, edit dialog: Dialog?, refresh_book: fn(edit App)) {
  // Alt keys do nothing. This comes first, so that no dialog can take one for its plain key.
  ui.intercept_keys(event => event is :key(_, mods) and mods.has_alt)

  if ui.every("tick", 1s / ticks_per_second) and dialog is none { state.run_frame() }
  for (key, action) in ring_keys {
    if not ui.is_pressed(key) { continue }
    match action {
      :obey(command) => state.obey(command)
      :toggle_pace(pace) => state.toggle_pace(pace)
      :single_step => state.single_step()
      :step_back => state.step_back()
      :open(opened) => {
        if opened is :prompt(_) | :listing(_) { refresh_book(edit state) }
        dialog = opened
      }
      :quit => ui.quit()
    }
  }

  ui.canvas((edit frame) => place(edit frame, draw_page(state), state.cursor))
  if dialog.take() is some(open) { dialog = dialogs.show(edit state, open) }
}

pub fn draw_page(state: App) -> Frame {
  // Every event draws the page, so a state that couldn't be drawn would freeze the act.
  claim never panics

  var page = Frame.new((ring.columns, ring.rows + 5))
  scoreboard.draw_header(edit page, 0, state)
  page.put_frame(0, 1, picture.draw(state))
  scoreboard.draw_crowd(edit page, ring.rows + 1, state)
  scoreboard.draw_verdict(edit page, ring.rows + 2, state)
  scoreboard.draw_hint(edit page, ring.rows + 3, state)
  scoreboard.put_line(edit page, ring.rows + 4, key_line, Ink.rope.on(:night))
  page
}

// Centers the page in a large terminal. In a small one, it scrolls to follow the cursor.
fn place(edit frame: Frame, page: Frame, cursor: Cell) {
  claim never panics

  left = offset(frame.columns, page.columns, cursor.column)
  top = offset(frame.rows, page.rows, ring.rows - cursor.row)
  for row in 0..frame.rows {
    frame.put(0, row, " ".repeat(frame.columns), Ink.white.on(:night))
  }

  for row, runs in page.runs() {
    frame.put(left, top + row, "", Style {})
    for run in runs { frame.append(run.text, run.style) }
  }
}

fn offset(room: Int, needed: Int, focus: Int) -> Int {
  if room >= needed { (room - needed) / 2 } else { (room / 2 - focus).clamp(room - needed, 0) }
}
