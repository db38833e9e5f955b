// These tests run several copies of the real main at once, on one book.
import sim
import tasks
import server/scenarios { HostProcess, becomes_true, main_host, read_file_bytes, write_file }
import ./helpers { file_with, first_act, lesser_act, two_platforms }
import ./main
import ./run_helpers {
  escape, listed, names_in_file, open_book, press, press_and_wait, quit, screen, start, steps,
}

test "quitting a forgotten copy leaves what another copy kept" with scenarios {
  scenarios.run(main.main, autostart: false, () => {
    (first, second) = (start(), start())
    press(first, "{first_act}{steps(768)}", "★ ENDLESS")
    first.type_text("sone\r")
    quit(first)
    second.type_text("p")
    quit(second)
    expect listed()
      == ["Best 3 props 406 applause/s", "Last time 1 prop", "one 3 props 406 applause/s"]
  })
}

test "replacing another copy's act needs a y, and what it deleted stays deleted" with scenarios {
  scenarios.run(main.main, autostart: false, () => {
    write_file("tumble.book", file_with(["old"]))
    (first, second) = (start(), start())
    press(first, "bxy", "The book is empty.")
    escape(first)
    press_and_wait(first, "psone\r")
    press(second, "sone\r", `Replace "one"?`)
    second.type_text("n\x15two\r")
    expect open_book(second) == ["two 0 props", "one 1 prop"]
    expect listed() == ["two 0 props", "one 1 prop"]
  })
}

test "a lesser act in another copy doesn't replace Best" with scenarios {
  scenarios.run(main.main, autostart: false, () => {
    (first, second) = (start(), start())
    press(first, "{first_act}{steps(768)}", "406 applause/s")
    press(second, "{lesser_act}{steps(576)}", "311 applause/s")
    expect screen(second).contains("Best 406/s") and screen(start()).contains("Best 406/s")
  })
}

test "a file that's damaged during a run is left as it is, until it has gone" with scenarios {
  scenarios.run(main.main, autostart: false, () => {
    run = start()
    press_and_wait(run, "sone\r")
    good = read_file_bytes("tumble.book") else panic("it wasn't written")
    half = copy good[..good.size / 2]
    write_file("tumble.book", half)
    press(run, "stwo\r", "The book couldn't be written: the file is damaged.")
    expect read_file_bytes("tumble.book") == half
    _ = main_host().edit_disk(disk => disk.files.swap_remove("tumble.book"))
    quit(run)
    expect listed() == ["two 0 props", "one 0 props"]
  })
}

test "a write that would make 31 named acts fails, until one is deleted" with scenarios {
  scenarios.run(main.main, autostart: false, () => {
    write_file("tumble.book", file_with(List.filled_by(29, number => "{number}")))
    (first, second) = (start(), start())
    press(second, "stwo", "Name: two")
    press_and_wait(first, "sone\r")
    full = read_file_bytes("tumble.book")
    press(second, "\r", "The book couldn't be written: it would have over 30 named acts.")
    expect read_file_bytes("tumble.book") == full
    press(second, "b\x1b[Fxy", "Put platforms under")
    expect names_in_file().starts_with("two, one, 28, ") and names_in_file().ends_with(", 2, 1")
  })
}

test "acts that don't fit in the file are shown with all of the file's" with scenarios {
  scenarios.run(main.main, autostart: false, () => {
    run = start()
    press(run, "smine", "Name: mine")
    write_file("tumble.book", file_with(List.filled_by(30, number => "{number}")))
    press(run, "\r", "it would have over 30 named acts")
    press(run, "s0\r", `Replace "0"?`)
    press(run, "n\x15another\r", "The book is full.")
    escape(run)
    expect open_book(run)[..2] == ["mine 0 props", "29 0 props"]
  })
}

test "a quit keeps Last time again if another copy has changed it" with scenarios {
  is_signal = each(false, true)
  scenarios.run(main.main, autostart: false, () => {
    earlier = start()
    earlier.type_text("p")
    quit(earlier)
    (first, second) = (start(), start())
    first.type_text("pKo")
    quit(first)
    press(second, "p", "A platform catches")
    if is_signal { second.signal(:term) } else { second.type_text("q") }
    expect second.wait_for_exit(1s) == if is_signal { 143 } else { 0 }
    expect listed() == ["Last time 1 prop"]
  })
}

test "taking in another copy's changes writes nothing" with scenarios {
  scenarios.run(main.main, autostart: false, () => {
    run = start()
    write_file("tumble.book", file_with(["one"]))
    changes = main_host().edit_disk(disk => disk.changes_tried)
    expect open_book(run) == ["one 0 props"]
    quit(run)
    expect main_host().edit_disk(disk => disk.changes_tried) == changes
  })
}

test "if the file has gone, a copy shows its whole book, and then writes it" with scenarios {
  scenarios.run(main.main, autostart: false, () => {
    write_file("tumble.book", file_with(["old"]))
    run = start()
    _ = main_host().edit_disk(disk => disk.files.swap_remove("tumble.book"))
    expect open_book(run) == ["old 0 props"] and read_file_bytes("tumble.book") is none
    escape(run)
    press_and_wait(run, "sone\r")
    expect names_in_file() == "one, old"
  })
}

test "if the file has lost its Best, a copy shows it, and writes it next time" with scenarios {
  scenarios.run(main.main, autostart: false, () => {
    backup = file_with(["old"])
    write_file("tumble.book", backup)
    run = start()
    press_and_wait(run, "{first_act}{steps(768)}")
    expect names_in_file() == "Best, old"
    write_file("tumble.book", backup)
    expect open_book(run) == ["Best 3 props 406 applause/s", "old 0 props"]
    escape(run)
    expect read_file_bytes("tumble.book") == backup
    press_and_wait(run, "sone\r")
    expect listed() == ["Best 3 props 406 applause/s", "one 3 props 406 applause/s", "old 0 props"]
  })
}

test "if two copies race for one name, the later write wins" with scenarios {
  scenarios.run(main.main, autostart: false, () => {
    (first, second) = (start(), start())
    press(second, "psone", "Name: one")
    press_and_wait(first, "sone\r")
    press_and_wait(second, "\r")
    expect listed() == ["one 1 prop"]
  })
}

test "a deletion wins the race for a name too, if it's the later write" with scenarios {
  scenarios.run(main.main, autostart: false, () => {
    write_file("tumble.book", file_with(["one"]))
    (first, second) = (start(), start())
    expect open_book(first) == ["one 0 props"]
    press_and_wait(second, "psone\ry")
    press(first, "xy", "The book is empty.")
    expect listed().is_empty() and open_book(second).is_empty()
  })
}

test "two copies that write at once both keep their acts" with scenarios {
  scenarios.run(main.main, autostart: false, () => {
    copies = [start(), start()]
    simulate(only: [], () => {
      for index, run in copies { run.type_text("sact {index}\rq") }
      for run in copies { expect run.wait_for_exit(1m) == 0 }
    })

    expect names_in_file() is "act 0, act 1" | "act 1, act 0"
  })
}

test "a copy that writes in the middle of another's write waits its turn" with scenarios {
  operation = each(1..=40)
  scenarios.run(main.main, autostart: false, () => {
    write_file("tumble.book", file_with(["old"]))
    first = start()
    press(first, "sone", "Name: one")
    (_, started) = sim.pause_at_file_operation(
      operation,
      1s,
      () => press_and_wait(first, "\r"),
      _ => {
        run = start()
        run.type_text("stwo\r")
        _ = tasks.sleep(200ms)
        run
      },
    )

    if operation == 40 { expect started is none }  // So no operation was left out.
    second = started else return
    quit(second)
    expect names_in_file() is "one, two, old" | "two, one, old"
  })
}

// The rest of this file compares three copies with a model, which replays changes one at a time.

// Each copy has its own number of props, so a listing shows whose act it has.
table Who | keys: Str     | props: Int | rating: Int? {
  first   | "p"           | 1          | none
  second  | two_platforms | 2          | 147
  third   | first_act     | 3          | 406
}

type Name = one | two
type Action = keep(Name) | delete(Name) | earn_verdict | quit_and_restart
data Step { who: Who, action: Action, is_file_denied: Bool }
type Steps = List<Step> where it.size <= 10

data Model { best: Who? = none, last_time: Who? = none, named: List<(Name, Who)> = [] }

fn Model.after(self, who: Who, actions: [Action]) -> Model {
  var model = copy self
  for action in actions {
    if action is :keep(name) | :delete(name) { model.named.retain(entry => entry.0 != name) }
    if action is :keep(name) { model.named.insert(0, (name, who)) }
    if action is :earn_verdict and model.is_beaten_by(who) { model.best = who }
    if action is :quit_and_restart { model.last_time = who }
  }

  model
}

fn Model.is_beaten_by(self, who: Who) -> Bool { (who.rating else 0) > (@best?.rating else 0) }

// The name of each entry, and its number of props.
fn Model.lines(self) -> List<Text> {
  var lines = List<Text>()
  if @best is some(who) { lines.push("Best {who.props}") }
  if @last_time is some(who) { lines.push("Last time {who.props}") }
  lines + @named.map(((name, who)) => "{name.name} {who.props}")
}

fn without_ratings(lines: [Text]) -> List<Text> { lines.map(line => copy line.cut_text(" prop").0) }

// A copy of the program, with the file as it last saw it and what it hasn't managed to write.
data Running { who: Who, run: HostProcess, seen: Model, unwritten: List<Action> = [] }

fn Running.new(who: Who, file: Model) -> Running {
  run = start()
  run.type_text(who.keys)
  Running { who, run, seen: file }
}

fn Running.shown(self) -> Model { @seen.after(@who, @unwritten) }

// Types the keys for an action, and returns whether it changes this copy's book.
fn Running.perform(self, action: Action) -> Bool {
  shown = @shown()
  match action {
    :keep(name) => {
      @run.type_text("s{name.name}\r")
      if shown.named.any(entry => entry.0 == name) {
        press(@run, "", "Replace")
        @run.type_text("y")
      }
    }
    :delete(name) => {
      expect without_ratings(open_book(@run)) == shown.lines()
      found = shown.lines().find_where(line => line.starts_with(name.name))
      if found is some(row) { @run.type_text("{"\x1b[B".repeat(row)}xy") }
      escape(@run)
      return found is not none
    }
    :earn_verdict => {
      if @who.rating is none { return false }
      @run.type_text("f")
      expect becomes_true(5s, () => screen(@run).contains("★ ENDLESS"))
      press(@run, " ", "PAUSED")
      return shown.is_beaten_by(@who)
    }
    :quit_and_restart => {
      @run.type_text("q")
      expect @run.wait_for_exit(1s) is not none
    }
  }

  true
}

test "the book holds what all of its copies have done to it" (plan: Steps) with scenarios {
  set_time_limit(120s)
  scenarios.run(main.main, autostart: false, () => {
    var file = Model {}
    write_file("tumble.book", file_with([]))
    var copies = Who.all.map(who => Running.new(who, file))
    for step in plan {
      edit running = copies[Int(step.who)]
      main_host().edit_disk(disk => if step.is_file_denied { disk.denied = ["tumble.book"] })
      if step.action is :keep(_) | :delete(_) and not step.is_file_denied { running.seen = file }
      if running.perform(step.action) {
        running.unwritten.push(step.action)
        if not step.is_file_denied {
          file = file.after(step.who, running.unwritten)
          (running.seen, running.unwritten) = (file, [])
        }
      }

      _ = tasks.sleep(100ms)  // Any write has to finish before the file is denied.
      main_host().edit_disk(disk => disk.denied = [])
      if step.action is :quit_and_restart { running = Running.new(step.who, file) }
    }

    expect without_ratings(listed()) == file.lines()
  })
}
