// These tests run the real main, since it decides how a terminal's bytes are read as keys.
import random
import tasks
import server/scenarios
import ./helpers { first_act }
import ./main
import ./run_helpers { escape, open_book, press, screen, start, steps }

test "an Alt key in a name leaves the prompt open" with scenarios {
  alt_key = each("\x1bf", "\x1b\x7f")
  scenarios.run(main.main, autostart: false, () => {
    run = start()
    press(run, "{first_act}{steps(100)}smy act{alt_key} unique", "Name: my act unique")
    run.type_text("\r")
    _ = tasks.sleep(1s)
    expect screen(run).contains("PAUSED") and screen(run).contains("Applause 452 ")
    expect open_book(run) == ["my act unique 3 props"]
  })
}

test "Alt-Q doesn't quit" with scenarios {
  scenarios.run(main.main, autostart: false, () => {
    run = start()
    run.type_text("\x1bq")
    expect run.wait_for_exit(1s) is none
  })
}

test "Alt-Esc is two presses of Esc, so it closes the prompt and keeps nothing" with scenarios {
  scenarios.run(main.main, autostart: false, () => {
    run = start()
    press(run, "psab", "Name: ab")
    run.type_text("\x1b\x1b")
    expect run.wait_for_exit(1s) is none and not screen(run).contains("Name:")
    press(run, "b", "The book is empty.")
    escape(run)
    press(run, "s", "Name:{" ".repeat(20)}")
  })
}

// The arrows, Home, End, Delete and Page Down.
const named_keys: List<Text> = [
  "\x1b[A", "\x1b[B", "\x1b[C", "\x1b[D", "\x1b[H", "\x1b[F", "\x1b[3~", "\x1b[6~",
]

// What a terminal sends for each key but Esc, with or without Ctrl.
fn plain_keys() -> List<Text> {
  ascii = List.filled_by(128, code => "{Char(u8(code))}")
  ascii.filter(key => key != "\x1b") + named_keys + ["é"]
}

// Alt is Esc before the key, or else a parameter in the key's sequence.
fn alt_keys() -> List<Text> {
  with_parameter = ["1;3A", "1;3B", "1;3C", "1;3D", "1;3H", "1;3F", "3;3~", "6;3~", "27;3u"]
  plain_keys().map(key => "\x1b{key}") + with_parameter.map(ending => "\x1b[{ending}")
}

test "no Alt key does anything, on any screen" with scenarios {
  (keys, shown) = each(
    ("U", "Nothing to redo."),  // the ring, with a refusal that any command would replace
    ("?", "aim or retime"),
    ("sa name", "Name: a name"),
    ("sone\r", "Replace"),
    ("b\x1b[B", "› two"),
    ("b\x1b[Bx", "Delete"),
  )

  scenarios.run(main.main, autostart: false, () => {
    run = start()
    press(run, "sone\rstwo\rsthree\rt...{keys}", shown)
    before = run.terminal_output()
    for key in alt_keys() {
      run.type_text(key)
      expect run.wait_for_exit(60ms) is none and run.terminal_output() == before
    }
  })
}

test "no typing in the prompt changes the props or quits" (seed: u64) with scenarios {
  set_time_limit(120s)
  keys = plain_keys().filter(key => key is not "\r" | "\x03") + alt_keys()  // Enter and Ctrl-C
  scenarios.run(main.main, autostart: false, () => {
    run = start()
    press(run, "pKo.", "A hoop is open")
    before = screen(run)
    run.type_text("s")
    var rng = random.new(seed)
    for _ in 0..20 {
      key = keys[rng.below(keys.size)]
      run.type_text(key)
      expect run.wait_for_exit(60ms) is none
      if key == "\x1a" { run.signal(:cont) }  // Ctrl-Z has suspended it.
    }

    press(run, "", "Name:")
    escape(run)
    expect screen(run) == before
  })
}
