// These tests run several copies of the real main at once, on one book.
import server/scenarios { read_file_bytes, write_file }
import ./book_file
import ./main
import ./runs { escape, listed, names_in_file, open_book, press, quit, screen, start, steps }

test "quitting a forgotten copy leaves what another copy kept" with scenarios {
  scenarios.run(main.main, autostart: false, () => {
    (first, second) = (start(), start())
    press(first, "pHHHHpKklo{steps(768)}", "★ ENDLESS")
    first.type_text("sone\r")
    quit(first)
    second.type_text("p")
    quit(second)
    expect listed()
      == ["Best 3 props 406 applause/s", "Last time 1 prop", "one 3 props 406 applause/s"]
  })
}

test "replacing another copy's act needs a y, and what it deleted stays deleted" with scenarios {
  scenarios.run(main.main, autostart: false, () => {
    write_file("tumble.book", book_file.file_with(["old"]))
    (first, second) = (start(), start())
    press(first, "bxy", "The book is empty.")
    escape(first)
    press(first, "psone\rU", "Nothing to redo.")
    press(second, "sone\r", `Replace "one"?`)
    second.type_text("n\x15two\r")
    expect open_book(second) == ["two 0 props", "one 1 prop"]
    expect listed() == ["two 0 props", "one 1 prop"]
  })
}

test "a lesser act in another copy doesn't replace Best" with scenarios {
  scenarios.run(main.main, autostart: false, () => {
    (first, second) = (start(), start())
    press(first, "pHHHHpKklo{steps(768)}", "406 applause/s")
    press(second, "pHHHHpKko{steps(576)}", "311 applause/s")
    expect screen(second).contains("Best 406/s") and screen(start()).contains("Best 406/s")
  })
}

test "a file that's damaged during a run is left as it is" with scenarios {
  scenarios.run(main.main, autostart: false, () => {
    run = start()
    press(run, "sone\rU", "Nothing to redo.")
    good = read_file_bytes("tumble.book") else panic("it wasn't written")
    half = copy good[..good.size / 2]
    write_file("tumble.book", half)
    press(run, "stwo\r", "The book couldn't be written: the file is damaged.")
    expect read_file_bytes("tumble.book") == half
  })
}

test "two copies that write at once both keep their acts" with scenarios {
  scenarios.run(main.main, autostart: false, () => {
    copies = [start(), start()]
    simulate(only: [], () => {
      for index, run in copies { run.type_text("sact {index}\rq") }
      for run in copies { expect run.wait_for_exit(1m) == 0 }
    })

    expect names_in_file() is "act 0, act 1" | "act 1, act 0"
  })
}
