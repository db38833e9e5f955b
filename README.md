# The Perpetual Tumbling Act

This is a game for your terminal, in which you build a circus act that keeps itself going. Four
tumblers of different weights climb a ladder and leap onto a seesaw, and each landing throws whoever
stands on the other end. You add platforms, trampolines and turning hoops while they perform. When
everyone and everything comes back to exactly the same state, with somebody flying and nobody
falling, your routine is **endless**.

## Your first act

Build the program and start it. It looks best in a UTF-8 terminal with 256 colors and at least 80 by
24 characters.

    stet build && tmp/main

The tumblers begin at once, and soon somebody is thrown into the net. Type these keys, minding the
capitals:

1. `p` puts a platform under the throws on the right.
2. `HHHHp` moves the cursor across, and puts one under the throws on the left.
3. `Kklo` moves it up, and hangs a hoop.
4. `f` starts fast forward.

After a few seconds the line under the crowd says **★ ENDLESS**, with about 400 applause a second.
Can you beat that? Press `?` for help, or `q` to quit.

## Playing

| Key | What it does |
|-|-|
| arrows or `h` `j` `k` `l` | Move the cursor. The capital letters move it further |
| `p`, `t`, `o` | Add a platform, a trampoline or a hoop |
| `m` | Pick up the prop under the cursor, or let go of it |
| `r` | Aim a trampoline, or shift a hoop's timing |
| `x` | Remove the prop |
| `u`, `U` | Take back an edit, or redo it |
| `s`, `b` | Keep the act under a name, or open the book of acts |
| space, `.`, `f` | Pause, step by one tick, or fast forward |
| `,` | Pause, and step back by one tick |
| `?`, `q` | Show the help, or quit |

Alt keys do nothing. Terminals send them as Esc and a key, so Esc followed within 50 ms by another
key counts as Alt.

Dotted arcs show the last ten seconds of flights, and red marks show where people hit the net. Put
platforms under the arcs, and hoops on them. The line under the crowd gives a *verdict* once the
routine repeats: it's endless, it has falls, or it has stalled.

The act moves in *ticks*, 25 to a second, and each earns `aloft × (aloft + 100 × hoops cleared)`
applause. An endless routine is rated by its applause a second.

### Taking back an edit

An *act* is the props, what every tumbler is doing and where, and how far the hoops have turned. `u`
brings all of that back as it was just before your last edit, and so on through the last 100.
Everything from picking a prop up to letting it go is one edit. `U` reverses the last `u`, until you
make a new edit. An act that's brought back has to earn its verdict again.

### Stepping back

If you missed something, `,` takes the act, the applause and the verdict back a tick at a time. It
reaches 250 ticks, or ten seconds, behind the furthest tick played. It never goes past the start of
the run, the latest change to the props, or the moment when an act was brought back.

Playing on, an edit, `s` and a quit all take the act as it's shown, so you can step back to before a
miss and put a platform under it. Stepping back isn't an edit.

## The book of acts

`s` asks for a name of 1 to 20 printable ASCII characters, and Enter keeps the act under it.
Replacing a name needs a `y`. The book holds 30 named acts, and two more that keep themselves:

- **Best** is the highest-rated endless act of any run, as it was on the tick of its verdict.
- **Last time** is the act at your latest quit with props in the ring. `q`, Ctrl-C, closing the
  terminal, SIGHUP, SIGINT, SIGQUIT and SIGTERM all keep it. After a signal the program still ends
  by that signal.

`b` lists them. Up and down choose an act, and Enter brings it back, which `u` can take back. `x`
and then `y` deletes a named act. The act waits while the book, the prompt or the help is open, and
Esc closes any of them.

### The book's file

The book is `tumble.book` in the current folder, or the FILE of `--book FILE`. If at the start that
file is unreadable or damaged, or holds an act that the rules forbid, the program names it and exits
with 1.

The book is written whenever it changes. If a write fails the program says so, and tries again at
the next change and when it ends. If that last try fails too, standard error says why, and `q` exits
with 1.

### Running several copies

Several copies of the program can share a book. `s` and `b` first take in what the others have
written, so replacing another copy's act needs a `y`. A write applies that copy's unwritten keeps,
deletions and Last time to whatever the file holds by then. It keeps the higher-rated Best, or the
file's at a tie.

If two copies race for one name, the later write wins, whether it keeps or deletes. That happens
when one copy keeps the name while the other has its prompt or book open, or is waiting to retry a
write.

A write fails, and leaves the file alone, if the file is damaged or unreadable by then, or would
have over 30 named acts. If the file has gone, the copy writes its whole book.

## Known limits

- **A verdict can take hours.** The act has to come all the way around first, and a few laps are
  that long. Until then the screen says "No repeat yet", so fast forward while you wait.
- **Taking back a carry can go forward in time.** `u` returns to the moment when you picked the prop
  up, even if you stepped back from there before you moved it.
- **A wrong rating in the file stays as Best.** The file's ratings are shown without being earned
  again, so a forged one is replaced only by a higher one.
- **A tumbler can pass up a safe leap, and then take the rope.** They wait in the hope of a better
  leap, and may have none at all on their last cue.
- **With a rider on each end of the seesaw, one is drawn sunk into the board.**

## What's proved

`stet prove` shows that these hold for any props. What they say of later ticks holds until you next
change the props.

**The tumblers**
- A tumbler who jumps by choice clips no hoop, and lands where and when that was predicted.
- A flier who hasn't clipped a hoop never drops through a platform, a trampoline or the seesaw.
- A tumbler rides the end of the seesaw that they came down on, and is thrown up and outward just
  when somebody lands on the other.
- A hoop is cleared only by a path at least 45 degrees off its plane. Whoever flies into one can't
  fly out again without clearing or clipping it.
- A tumbler misses only by clipping a hoop or touching the net. They then fall straight down into
  the net, which counts as one fall.
- Nobody leaves the tent, or gets down to the floor except out of the net or by a rope.

**Verdicts and applause**
- A routine that's judged endless returns to exactly the same state after each lap, forever.
  Somebody flies in it, and nobody ever falls.
- In a stalled routine nobody flies, and in one with falls somebody really is in the net.
- Every loop gets its verdict within 48 ticks of coming around.
- The total applause is the sum of what each tick earned, less the ticks that were stepped back.
- A tick with more bodies aloft or more hoops cleared, and no fewer of the other, earns more.

**Editing**
- Props never overlap each other, the ladder or the seesaw. A prop is added whenever there's room.
- A refused edit changes only the message, and any other edit withdraws the verdict.
- Whoever loses their platform to an edit falls into the net, and nobody else is moved.
- Each of the last 100 edits can be taken back. `u`, `U` and the book restore exactly the act that
  they hold, and leave the total applause, the cursor and the pace alone.

**Stepping back**
- Each tick lets you go back one more step, up to 250. An edit or bringing an act back leaves none.
- A step back puts the tumblers, the hoops, the applause and the verdict as they were a tick
  earlier. It never changes the props, the book, the cursor, a carry, or what `u` and `U` restore.
- Going back and then as far forward with `.` restores all that the screen is drawn from, apart from
  the pace and the message.

**The book**
- The file never has more than 30 named acts, or two with one name.
- On a tick, Best changes just when the act has been judged endless with a higher rating.
- A write changes only the names that its copy has kept or deleted, Last time if it has a new one,
  and Best if its own is rated higher. It never replaces a file that doesn't decode.
- What's written decodes to exactly the same book. Every act that's read is checked for overlapping
  props and for somebody standing on nothing, and no act that's played can fail that check.
- Closing the book tries a write just when something is unwritten or there's a new Last time.

**Crashes**
- A tick, an edit, a step back, bringing an act back, drawing the page and decoding a file never
  crash, unless memory runs out or a count such as the applause reaches 2^56.
- Ticks, edits and steps back always finish.

## What's only tested

`stet test --scripts` tries these on examples, random inputs and simulated failures.

- **The tumblers.** It isn't proved that they queue, that they jump when they can, which safe arc
  they choose, or that a bare ring gets everybody flying again. Nor is how high a throw or a bounce
  goes, or where the net runs up the tent's sides.
- **The hoops.** Their angle on each tick, the moments at which they judge a body, and that a pass
  counts just once are only tested.
- **Verdicts and applause.** Tests cover the exact formula, the rating, and that the lap that's
  reported is the shortest one.
- **Editing.** Tests cover how much room each thing takes, what turning or carrying does to a prop,
  and that a carry is taken back to its pickup.
- **The screen and the keys.** Tests cover what each key does, the dialogs, and what's drawn where,
  including the arcs and marks after a step back.
- **The book.** Tests cover which names are allowed, the list and its order, the need for a `y`,
  when the file is read and written, that copies take turns, and that the checksum catches damage.
  A simulation checks that a kill, a power cut or a failing disk leaves the old book or the new one.
- **Endings.** That each key and signal closes the book with the act as it's shown is only tested,
  as are standard error and the exit codes.

## The code

| In src/ | What it has |
|-|-|
| ring, rigging | The ring's measurements, and the props |
| motion, hoops, seesaw, flight | The physics, in whole numbers, and predicting an arc |
| troupe, leap, act | The tumblers, their decision to jump, and one tick of the whole act |
| applause, tally | Scoring a tick, and adding up a stretch of the act |
| pace, routine | How fast the act runs, its recent past, and noticing a loop |
| rules, future, verdicts | What's proved of each tick, of many ticks, and of each kind of loop |
| app, commands, keeping | The program's state, and the player's commands for the props and the book |
| edits | The edits that can be taken back or redone |
| book, working_book | The book of acts, and one copy's view of it, with what's unwritten |
| book_sync, book_file | When the book is read and written, and how |
| main, view, dialogs | The terminal, the ring's keys and the page, and the help, prompt and list |
| drawing, scenery, figures, picture, scoreboard | What the page shows |

Most `.tests` files are named for the file that they test. These are the others:

| Tests | What they have |
|-|-|
| stepping_back, keys | Stepping back as the player sees it, and how a terminal's bytes become keys |
| copies, endings | Several copies on one book, and every way that a run can end |
| helpers, player_helpers, run_helpers | Shared ways to set up a ring or a book, drive the view, and run main |
| test/run.stet | The built program, on a real terminal and at its largest |
