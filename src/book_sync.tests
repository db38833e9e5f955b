// These tests run the real main several times on one simulated machine, which keeps its book.
import server/scenarios { main_host, read_file_bytes, start_command, write_file }
import ./helpers { file_with, first_act, hint_on, lesser_act, two_platforms }
import ./main
import ./run_helpers {
  escape, listed, names_in_file, press, press_and_wait, quit, screen, start, steps,
}

test "an act that's kept in mid-flight goes on in another run" with scenarios {
  scenarios.run(main.main, autostart: false, () => {
    first = start()
    press(first, "{first_act}{steps(100)}", "Applause 452 ")
    first.type_text("squick fix\r")
    quit(first)
    expect listed() == ["Last time 3 props", "quick fix 3 props"]

    second = start()
    opening = screen(second)
    press(second, "b\x1b[B\r{steps(667)}", "0 falls in 26.6s")
    press(second, ".", "★ ENDLESS")
    expect screen(second).contains("406 applause/s") and screen(second).contains("Applause 11,131 ")
    press(second, "u", "0 falls in 0.0s")
    expect screen(second).lines()[1..20] == opening.lines()[1..20]
  })
}

test "s and a quit keep the act as it's shown after stepping back" with scenarios {
  to_entry = each("", "\x1b[B")
  scenarios.run(main.main, autostart: false, () => {
    first = start()
    press(first, "{first_act}{steps(130)}", "Applause 1,277 ")
    press(first, ",".repeat(30), "Applause 452 ")
    first.type_text("sup, up\r")
    quit(first)
    expect listed() == ["Last time 3 props", "up, up 3 props"]

    second = start()
    press(second, "b{to_entry}\r,", "Can't step back any further.")
    press(second, steps(668), "Applause 11,131 ")
  })
}

test "Best outlasts a kill and a lesser act, and earns its verdict again" with scenarios {
  scenarios.run(main.main, autostart: false, () => {
    first = start()
    press(first, "{first_act}{steps(768)}", "★ ENDLESS")
    first.signal(:kill)

    second = start()
    expect screen(second).contains("Best 406/s")
    press(second, "{lesser_act}{steps(576)}", "311 applause/s")
    expect screen(second).contains("Best 406/s")
    press(second, "b\r", "No repeat yet: 0 falls in 0.0s")
    press(second, steps(287), "0 falls in 11.4s")
    press(second, ".", "12 hoops, 406 applause/s")
    quit(second)
    expect listed() == ["Best 3 props 406 applause/s", "Last time 3 props 406 applause/s"]
  })
}

test "the file is written when the book changes, and only then" with scenarios {
  scenarios.run(main.main, autostart: false, () => {
    expect listed().is_empty() and read_file_bytes("tumble.book") is none
    first = start()
    first.type_text("{two_platforms}{steps(528)}sone\rstwo\rb\x1b[Bxy")
    escape(first)
    first.type_text(".u")
    quit(first)
    expect listed()
      == ["Best 2 props 147 applause/s", "Last time 1 prop", "one 2 props 147 applause/s"]

    // This ties with Best, has a name refused, and ends on Last time as it was.
    changes = main_host().edit_disk(disk => disk.changes_tried)
    second = start()
    press(second, "b\r{steps(336)}", "★ ENDLESS")
    second.type_text("sBest\r")
    escape(second)
    second.type_text("b\x1b[B\r")
    quit(second)
    expect main_host().edit_disk(disk => disk.changes_tried) == changes
  })
}

test "a write that fails is reported, and the next change tries again" with scenarios {
  (keys, names) = each(("stwo\r", "two 1 prop, one 1 prop"), ("sone\ry", "one 1 prop"))
  scenarios.run(main.main, autostart: false, () => {
    run = start("--book later/my.book")
    press(run, "psone\r", "The book couldn't be written: no such file or folder.")
    write_file("later/other", "")
    press(run, steps(25), "0 falls in 1.0s")
    expect read_file_bytes("later/my.book") is none
    press(run, keys, "A platform catches")
    expect listed("--book later/my.book").join(", ") == names
  })
}

test "a refusal hides the warning of a failed write only while it lasts" with scenarios {
  warning = "The book couldn't be written: no such file or folder."
  hints = [
    ("psone\r", warning),
    ("p", "There's no room for it there."),
    ("l", warning),
    (",", "Can't step back any further."),
    (".", warning),
  ]

  scenarios.run(main.main, autostart: false, () => {
    run = start("--book a/c")
    for (keys, hint) in hints {
      press(run, keys, hint)
      expect hint_on(screen(run)) == hint
    }
  })
}

test "whatever fails during a write, the file holds the old book or the new one" with scenarios {
  set_time_limit(120s)
  (keys, new_names) = each(("stwo\rq", "two, one"), ("pq", "Last time, one"))
  scenarios.run(main.main, autostart: false, () => {
    write_file("tumble.book", file_with(["one"]))
    run = start()
    simulate(() => {
      run.type_text(keys)
      _ = run.wait_for_exit(1m)
    })

    expect names_in_file() == "one" or names_in_file() == new_names
  })
}

test "the prompt opens even if reading the file panics" with scenarios {
  scenarios.run(main.main, autostart: false, () => {
    write_file("tumble.book", file_with(["one"]))
    run = start()
    simulate(replay: "task_panic(Fs.read, 1)", () => press_and_wait(run, "stwo\r"))
    expect names_in_file() == "two, one"
  })
}

test "an earlier refusal doesn't hide a failed write" with scenarios {
  scenarios.run(main.main, autostart: false, () => {
    press(start("--book nowhere/my.book"), "ppsone\r", "The book couldn't be written")
  })
}
