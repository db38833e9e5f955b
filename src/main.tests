// What the real main does when it can't start. endings.tests has the ways that a run ends.
import server/scenarios { main_host, read_file_bytes, start_command, write_file }
import ./run_helpers { quit, start }

test "it says so if there's no terminal" with scenarios {
  scenarios.run(main, autostart: false, () => {
    run = start_command("", has_terminal: false)
    expect run.wait_for_exit(1s) == 1 and run.stderr().contains("can't use the terminal")
  })
}

test "a book that's damaged or unreadable is named, and left as it is" with scenarios {
  scenarios.run(main, autostart: false, () => {
    first = start("--book my.book")
    first.type_text("p")
    quit(first)
    good = read_file_bytes("my.book") else panic("it wasn't written")
    (contents, is_denied) = each(
      (copy good[..good.size / 2], false),
      (List<u8>(), false),
      (List.filled(5 << 20, u8(0)), false),
      (copy good, true),
    )

    write_file("my.book", contents)
    main_host().edit_disk(disk => if is_denied { disk.denied = ["my.book"] })
    second = start_command("--book my.book", has_terminal: true)
    expect second.wait_for_exit(1s) == 1 and second.stderr().contains("my.book")
    main_host().edit_disk(disk => disk.denied = [])
    expect read_file_bytes("my.book") == contents
  })
}

test "standard error says what's wrong with the book" with scenarios {
  (name, problem) = each(
    ("empty", "is damaged, or holds an act that the rules forbid"),
    ("folder", "can't be read: it's a folder"),
  )

  scenarios.run(main, autostart: false, () => {
    write_file("empty", "")
    write_file("folder/other", "")
    run = start_command("--book {name}", has_terminal: true)
    expect run.wait_for_exit(1s) == 1 and run.stderr() == "tumble: {name} {problem}\n"
  })
}
