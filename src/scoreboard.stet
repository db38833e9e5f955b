// The lines above and below the ring: the applause, the crowd, the verdict and a hint.
import extra/tui { Frame, Style }
import ./app { App, Refusal }
import ./drawing { Ink }
import ./figures
import ./pace { ticks_per_second }
import ./rigging { Kind }
import ./ring { columns }
import ./routine { Routine }
import ./tally { Tally }
import ./troupe { Tumbler }

const meter_cells = 10

// From 0 for silence to `meter_cells` for an ovation, which takes 400 points a second.
fn excitement(state: App) -> Int {
  min(state.routine.recent_applause().isqrt() / 2, meter_cells)
}

pub fn put_line(edit frame: Frame, row: Int, text: Str, style: Style) {
  frame.put(0, row, " ".repeat(columns), style)
  frame.put(1, row, text, style)
}

pub fn draw_header(edit frame: Frame, row: Int, state: App) {
  claim last Frame.put(text: shown) returned _ and shown == score_text(state)

  put_line(edit frame, row, "", Ink.white.on(:velvet))
  for tumbler in Tumbler.all {
    name = "{figures.head(tumbler)} {tumbler.title} {tumbler.weight}kg "
    frame.append(name, figures.ink(tumbler).on(:velvet))
  }

  score = score_text(state)
  frame.put(columns - score.char_count(), row, score, Ink.gold.on(:velvet))
}

fn score_text(state: App) -> Text {
  claim result.starts_with(" Applause " + decimal_with_commas(state.applause) + " ")

  lit = excitement(state)
  meter = "▮".repeat(lit) + "▯".repeat(meter_cells - lit)
  " Applause {state.applause.with_commas()} {meter} "
}

// The more applause there is, the more of the crowd joins in.
pub fn draw_crowd(edit frame: Frame, row: Int, state: App) {
  scene = state.routine.scene
  is_gasping = scene.activities.any(activity => activity is :falling(_) | :in_net(_, _))
  lit = excitement(state)
  for seat in 0..columns / 4 {
    is_cheering = seat * 7 % meter_cells < lit
    arms = if is_gasping {
      "<o>"
    } else if not is_cheering {
      ".o."
    } else if (scene.phase / 6 + seat) % 2 == 0 {
      `\o/`
    } else {
      "|o|"
    }

    ink: Ink = if is_cheering and not is_gasping { :lemon } else { :rope }
    frame.put(seat * 4, row, "{arms} ", ink.on(:velvet))
  }
}

pub fn draw_verdict(edit frame: Frame, row: Int, state: App) {
  is_endless = state.routine.lap?.verdict() == :endless
  style = if is_endless {
    Style { ..Ink.night.on(:gold), bold: true }
  } else {
    Ink.white.on(:night)
  }

  put_line(edit frame, row, verdict_text(state.routine), style)
}

fn verdict_text(routine: Routine) -> Text {
  claim result.starts_with("★ ENDLESS") == (routine.lap?.verdict() == :endless)

  lap = routine.lap
    else return "No repeat yet: {falls(routine.tally)} in {seconds(routine.tally)} on these props."

  match lap.verdict() {
    :stalled => "The act has stalled. Clear a way from the ladder to the seesaw's high end."
    :has_falls => "It repeats every {seconds(lap)}, but with {falls(lap)}. Catch every throw!"
    :endless => {
      feat = if lap.ticks_on_floor == 0 { ", never touches the floor" } else { "" }
      hoops = lap.hoops.with_noun("hoop", "hoops")
      "★ ENDLESS ★  {seconds(lap)} a lap, {hoops}, {app.rating(lap)} applause/s{feat}"
    }
  }
}

fn falls(tally: Tally) -> Text { tally.falls.with_noun("fall", "falls") }

fn seconds(tally: Tally) -> Text {
  tenths = tally.ticks * 10 / ticks_per_second
  "{tenths / 10}.{tenths % 10}s"
}

pub fn draw_hint(edit frame: Frame, row: Int, state: App) {
  if state.refusal is some(refusal) {
    put_line(edit frame, row, refusal_text(refusal), Ink.red.on(:night))
  } else if state.book.status is :failed(reason) {
    put_line(edit frame, row, "The book couldn't be written: {reason}.", Ink.red.on(:night))
  } else {
    put_line(edit frame, row, hint(state.is_carrying, state.selected()?.kind), Ink.wood.on(:night))
  }

  if state.book.base.best_rating() is some(best) {
    record = "Best {best}/s "
    frame.put(columns - record.size, row, record, Ink.gold.on(:night))
  }
}

table refusal_text(refusal: Refusal) -> Str {
  :prop(:outside_ring)  => "A prop has to fit inside the tent, above the net."
  :prop(:no_room)       => "There's no room for it there."
  :prop(:nothing_there) => "None of your props is under the cursor."
  :prop(:cannot_turn)   => "A platform doesn't turn."
  :nothing_to_take_back => "Nothing to take back."
  :nothing_to_redo      => "Nothing to redo."
  :cannot_step_back     => "Can't step back any further."
}

table hint(is_carrying: Bool, selected: Kind?) -> Str {
  true | _                    => "The arrows carry this prop, and m lets go of it."
  _    | none                 => "Put platforms under the dotted arcs, and hoops on them."
  _    | some(:platform)      => "A platform catches tumblers, who leap on from its middle."
  _    | some(:trampoline(_)) => "A trampoline bounces tumblers on. Press r to aim it."
  _    | some(:hoop(_))       => "A hoop is open half of the time. Press r to shift its timing."
}
