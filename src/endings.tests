// These tests end the real main in each way that it can end, and look at what's left.
import sim
import sockets { FakeSignals }
import system { FakeDisk, FakeEnv, FakeLog, FakeStdin, FakeStdout }
import tasks
import unix { FakeTerminal, SignalKind }
import server/scenarios { HostProcess, main_host, read_file_bytes, write_file }
import ./helpers { file_with, first_act, two_platforms }
import ./main
import ./run_helpers { listed, names_in_file, press, quit, screen, start, steps }

type Ending = key(Text) | closed_input | signal(SignalKind)

// Every ending but q, with its exit code.
const interruptions: List<(Ending, Int)> = [
  (:key("\x03"), 130),
  (:closed_input, 130),
  (:signal(:hup), 129),
  (:signal(:int), 130),
  (:signal(:quit), 131),
  (:signal(:term), 143),
]

// Returns the exit code, as a shell reports it.
fn end(run: HostProcess, ending: Ending) -> Int? {
  _ = tasks.sleep(200ms)  // A signal would overtake keys that haven't been read.
  match ending {
    :key(key) => run.type_text(key)
    :closed_input => run.close_input()
    :signal(signal) => run.signal(signal)
  }

  run.wait_for_exit(1s)
}

// The terminal

// This uses plain fakes, since a scenario doesn't show the terminal's mode.
test "every ending puts the terminal back"
    with Env = FakeEnv.new(),
      Fs, Disk, FileInfo, FileControl = FakeDisk.new(),
      Log = FakeLog.new(),
      Signals = FakeSignals.new(),
      Stdin = FakeStdin { input: [], stays_open: true },
      Stdout, Console = FakeStdout.new(),
      Terminal = FakeTerminal.new() {
  run_as_written()  // If the ending were lost, the program would rightly keep running.
  (ending, exit_code) = each([(Ending.key("q"), 0)] + interruptions)
  keys = each("", "p")
  Stdin.input = copy keys.bytes
  match ending {
    :key(key) => Stdin.after(1s, key)
    :closed_input => Stdin.stays_open = false
    :signal(signal) => Signals.after(1s, signal)
  }

  returned = main.main()
  expect if ending is :signal(sent) { Signals.exit_signal == sent } else { returned == exit_code }
  expect Terminal.mode is :normal and Stdout.out.contains("╟─╢")
  expect Fs.files.has("tumble.book") == (keys == "p")
}

// Last time

test "a quit replaces Last time just when there are props in the ring" with scenarios {
  (keys, exit_code, props) = each(
    ("q", 0, "2 props"),
    ("?q", 0, "2 props"),
    ("bq", 0, "2 props"),
    ("\x03", 130, "2 props"),
    ("uuq", 0, "1 prop"),
    ("uu\x03", 130, "1 prop"),
  )

  scenarios.run(main.main, autostart: false, () => {
    first = start()
    first.type_text("p")
    quit(first)
    second = start()
    second.type_text("tKo{keys}")
    expect second.wait_for_exit(1s) == exit_code and listed() == ["Last time {props}"]
  })
}

test "every ending on every screen leaves the same file as q" with scenarios {
  (ending, exit_code) = each(interruptions)
  keys = each("", "?", "shalf", "sone\r", "b", "bx")
  scenarios.run(main.main, autostart: false, () => {
    (quitting, interrupted) = (start("--book quit"), start("--book interrupted"))
    quitting.type_text("sone\rpKo...")
    interrupted.type_text("sone\rpKo...{keys}")
    expect end(quitting, :key("q")) == 0 and end(interrupted, ending) == exit_code
    expect read_file_bytes("interrupted") == read_file_bytes("quit")
    expect listed("--book interrupted") == ["Last time 2 props", "one 0 props"]
  })
}

test "the act outlasts a closed terminal or SIGTERM, but half a name doesn't" with scenarios {
  (keys, ending) = each(("", Ending.closed_input), ("sab", Ending.signal(:term)))
  scenarios.run(main.main, autostart: false, () => {
    first = start()
    press(first, "{first_act}{steps(100)}{keys}", "Applause 452 ")
    expect end(first, ending) is not none and listed() == ["Last time 3 props"]
    expect end(start(), :signal(:term)) == 143

    second = start()
    press(second, "b\r{steps(667)}", "0 falls in 26.6s")
    press(second, ".", "★ ENDLESS")
    expect screen(second).contains("406 applause/s") and screen(second).contains("Applause 11,131 ")
  })
}

test "a signal in the middle of a write loses nothing" with scenarios {
  (keys, names) = each(("\r", "Last time, one"), ("\x03", "Last time"))
  operation = each(1..=40)
  scenarios.run(main.main, autostart: false, () => {
    run = start()
    press(run, "psone", "Name: one")
    (exit_code, sent) =
      sim.pause_at_file_operation(operation, 1s, () => end(run, :key(keys)), _ => run.signal(:term))

    if operation == 40 { expect sent is none }  // So no operation was left out.
    if sent is not none { expect exit_code == 143 and names_in_file() == names }
  })
}

// The last try at a write

test "a book that's still unwritten at the end is reported on standard error" with scenarios {
  scenarios.run(main.main, autostart: false, () => {
    run = start("--book nowhere/my.book")
    run.type_text(each("p", "sone\r"))
    run.type_text("q")
    expect run.wait_for_exit(1s) == 1
    expect run.stderr().contains("couldn't be written to nowhere/my.book")
  })
}

test "a quit with a bare ring retries a failed write" with scenarios {
  scenarios.run(main.main, autostart: false, () => {
    run = start("--book a/c")
    press(run, "psone\rx", "The book couldn't be written")
    write_file("a/other", "")
    expect end(run, :key("q")) == 0 and run.stderr().is_empty()
    expect listed("--book a/c") == ["one 1 prop"]
  })
}

test "every ending retries every kind of unwritten change" with scenarios {
  set_time_limit(120s)
  (ending, usual_code) = each([(Ending.key("q"), 0)] + interruptions)
  (keys, names) = each(
    ("sone\r", "one, old"),
    ("psone\r", "Last time, one, old"),
    ("bxy", ""),
    ("{two_platforms}{steps(528)}uu", "Best, old"),
  )

  is_mended = each(true, false)
  scenarios.run(main.main, autostart: false, () => {
    good = file_with(["old"])
    write_file("tumble.book", good)
    run = start()
    write_file("tumble.book", "")
    press(run, keys, "the file is damaged")
    write_file("tumble.book", good)
    if is_mended {
      expect end(run, ending) == usual_code and run.stderr().is_empty()
      expect names_in_file() == names
    } else {
      main_host().edit_disk(disk => disk.denied = ["tumble.book"])
      expect end(run, ending) == if ending == :key("q") { 1 } else { usual_code }
      expect run.stderr()
        == "tumble: the book couldn't be written to tumble.book: access is denied\n"
    }
  })
}
