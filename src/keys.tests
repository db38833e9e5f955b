// These tests run the real main, since it decides how a terminal's bytes are read as keys.
import tasks
import server/scenarios
import ./main
import ./runs { open_book, press, screen, start, steps }

test "an Alt key in a name leaves the prompt open" with scenarios {
  alt_key = each("\x1bf", "\x1b\x7f")
  scenarios.run(main.main, autostart: false, () => {
    run = start()
    press(run, "pHHHHpKklo{steps(100)}smy act{alt_key} unique", "Name: my act unique")
    run.type_text("\r")
    _ = tasks.sleep(1s)
    expect screen(run).contains("PAUSED") and screen(run).contains("Applause 452 ")
    expect open_book(run) == ["my act unique 3 props"]
  })
}

test "Alt-Q doesn't quit" with scenarios {
  scenarios.run(main.main, autostart: false, () => {
    run = start()
    run.type_text("\x1bq")
    expect run.wait_for_exit(1s) is none
  })
}
