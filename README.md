# The Perpetual Tumbling Act

A circus act in your terminal. Four tumblers of different weights climb a ladder and leap onto a
seesaw, and each landing throws whoever stands on the other end. You add platforms, trampolines and
turning hoops while they perform. When everyone and everything comes back to exactly the same state,
with somebody flying and nobody falling, your routine is **endless**.

    stet build && tmp/main

It looks best in a UTF-8 terminal with 256 colors and at least 80 by 24 characters.

## Playing

| Key | What it does |
|-|-|
| arrows or `h` `j` `k` `l` | Move the cursor. The capital letters move it further |
| `p`, `t`, `o` | Add a platform, a trampoline or a hoop |
| `m` | Pick up the prop under the cursor, or let go of it |
| `r` | Aim a trampoline, or shift a hoop's timing |
| `x` | Remove the prop |
| `u`, `U` | Take back an edit, or redo it |
| `s`, `b` | Keep the act under a name, or open the book of acts |
| space, `.`, `f` | Pause, step by one tick, or fast forward |
| `,` | Pause, and step back by one tick |
| `?`, `q` | Show the help, or quit |

Alt keys do nothing. Terminals send them as Esc and a key, so Esc followed at once (within 50 ms) by
another key counts as Alt.

Dotted arcs show the last ten seconds of flights, and red marks show where people hit the net. Fast
forward while you wait for a loop to come around.

If you missed something, `,` takes the act, the applause and the verdict back a tick at a time. It
reaches 250 ticks, or ten seconds, behind the furthest tick played, but never past the start of the
run, the latest change to the props, or the moment when an act was brought back. Playing on, an edit,
`s` and a quit all take the act as it's shown, so you can step back to before a miss and put a
platform under it. Stepping back isn't an edit, and doesn't change the book.

For a first act, type `pHHHHp` to put a platform under each throw, `Kklo` to hang a hoop, and `f`.

Each tick earns `aloft × (aloft + 100 × hoops cleared)` applause, and there are 25 ticks a second.
An endless routine is rated by its applause a second. That first act gets about 400. Can you beat it?

An *act* is the props, what every tumbler is doing and where, and how far the hoops have turned.
`u` brings all of that back as it was just before your last edit, and so on through the last 100.
Everything from picking a prop up to letting it go is one edit. `U` reverses the last `u`, until you
make a new edit. An act that's brought back has to earn its verdict again.

## The book of acts

`s` asks for a name of 1 to 20 printable ASCII characters, and Enter keeps the act under it.
Replacing a name needs a `y`. The book holds 30 named acts, and two more that keep themselves.
**Best** is the highest-rated endless act of any run, as on the tick of its verdict. **Last time** is
the act at your latest quit with props in the ring. `q`, Ctrl-C, closing the terminal, SIGHUP, SIGINT,
SIGQUIT and SIGTERM all keep it, and after a signal the program still ends by that signal.

`b` lists them. Up and down choose, Enter brings the act back, which `u` can take back, and `x` then
`y` deletes a named act. The act waits while the book, the prompt or the help is open, and Esc closes
any of them.

The book is `tumble.book` in the current folder, or the FILE of `--book FILE`, and is written
whenever it changes. If a write fails the program says so, and tries again at the next change and
when it ends. If that last try fails too, standard error says why, and `q` exits with 1. If at the
start the file is unreadable or damaged, or holds an act that the rules forbid, the program names it
and exits with 1.

Several copies can share a book. A write applies that copy's unwritten keeps, deletions and Last time
to whatever the file holds by then, and keeps the higher-rated Best, or the file's at a tie. `s` and
`b` first take in the file's changes, so replacing another copy's act needs a `y`. There's one limit:
**if two copies race for one name, the later write wins,** whether it keeps or deletes. That happens
when one copy keeps the name while the other has its prompt or book open, or is waiting to retry a
write. A write fails, and leaves the file alone, if that's damaged or unreadable by then or would
have over 30 named acts. If the file has gone, the copy writes its whole book.

## Known limits

- **A verdict can take hours.** The act has to come all the way around first, and a few laps are
  that long. Until then the screen says "No repeat yet".
- **Taking back a carry can go forward in time.** `u` returns to the moment when you picked the prop
  up, even if you stepped back from there before you moved it.
- **A wrong rating in the file stays as Best.** The file's ratings are shown without being earned
  again, so a forged one is replaced only by a higher one.
- **A tumbler can pass up a safe leap, and then take the rope.** They wait in the hope of a better
  leap, and may have none at all on their last cue.
- **With a rider on each end of the seesaw, one is drawn sunk into the board.**

## What's proved

These hold for any props. What's said of later ticks holds until you next change the props.

- **No panics.** A tick, an edit and drawing the page never panic, unless memory runs out or a count
  such as the applause reaches 2^56. Nor does stepping back, bringing an act back, or decoding any
  file's bytes. Ticks, steps back and edits always finish. Reading the keys, the dialogs and the
  terminal library's event loop are only tested.
- **Leaps.** A tumbler who jumps by choice clips no hoop, and lands on the predicted platform or the
  predicted end of the seesaw, on the predicted tick. No flier drops through a platform, a
  trampoline or the board unless they've clipped a hoop, and only a trampoline bounces them. That
  they do jump when they can, which safe arc they choose, and how high they bounce are only tested.
- **Hoops.** Only a body whose waist comes within a hoop's rim clears or clips it, and one who flies
  in can't fly out again with neither. They clear it only if their path is at least 45 degrees off
  its plane at a moment that's judged, and clip it if it isn't. The hoop's angle on each tick, which
  moments are judged, and that a pass counts just once are only tested.
- **The seesaw.** A tumbler rides the end on whose side of the pivot they came down. A rider is
  thrown up and outward when somebody lands on the other end. Otherwise they stay put, except that
  the lightest climbs down if the whole troupe is riding. How high a throw goes, and that a bare ring
  gets everybody flying again, are only tested.
- **Misses.** A tumbler misses only by clipping a hoop or touching the net, which also runs up the
  tent's sides. They then fall straight down into the net, and that counts as one fall. Nobody gets
  down to the floor except out of the net or by a rope. Where the net's sides are is only tested.
- **Verdicts.** A routine that's judged endless returns to exactly the same state after each lap,
  forever. Somebody flies in it, and nobody is ever falling or in the net. In a stalled one nobody
  flies, and in one with falls somebody really is in the net. Every loop gets its verdict within 48
  ticks of coming around, and every lap has the same applause, hoops and falls as the one that was
  judged. That doesn't mean a quick verdict, since a lap can last hours. That the lap is the
  shortest one is only tested.
- **Applause.** The total is the sum of what each tick earned, from the bodies that were flying and
  the hoops that they cleared on that tick, less the ticks that were stepped back. More of either,
  and no fewer of the other, earns more. The exact formula and the rating are only tested.
- **Edits.** Every edit withdraws the verdict. Moving the cursor, picking up or letting go doesn't.
  Whoever loses their platform falls into the net, and nobody else is moved. Props never overlap
  each other, the ladder or the seesaw. A prop is added whenever there's room, removing takes just
  the one under the cursor, and a refused edit changes only the message. How much room the props,
  the ladder and the seesaw take, and what turning or carrying does to a prop, are only tested.
- **Stepping back.** A step back pauses, and puts the tumblers, the hoops, the applause, the count of
  falls and the verdict as they were one tick earlier. It never changes the props, the book, the
  cursor, a carry, or what `u` and `U` will bring back. Going back and then as far forward with `.`
  restores all that the screen is drawn from, apart from the pace and the message, and leaves the
  book alone. With space or `f`, it's proved that the act and the applause go on as before. Which
  arcs and red marks are shown while you're back there is only tested.
- **How far back.** Each tick lets you go back one more step, up to 250, and each step back uses one.
  An edit or bringing an act back leaves none. A step back then only pauses and gives its message,
  which the next tick clears.
- **Bringing back.** `u`, `U` and the book restore exactly the act that they hold, with no verdict,
  arcs or carrying, and leave the applause, cursor and pace alone. It then goes on exactly as it
  would have. Each of the last 100 edits can be taken back to the act from just before it, and a new
  edit leaves nothing to redo. That a carry is taken back to its pickup is only tested.
- **The book.** Its file never has more than 30 named acts. No two have one name, and keeping or
  deleting one leaves the others alone. On a tick, Best changes only to an endless act that's rated
  higher, and always does then. Which names are allowed, the listing and the need for a `y` are only
  tested.
- **Several copies.** A write changes only the names that its copy has kept or deleted since its last
  good write, Last time if it has a new one, and Best if its own is rated higher. It never replaces a
  file that doesn't decode. That copies take turns, the order of the merged list, and that `s` and
  `b` read the file are only tested.
- **Endings.** Closing the book tries a write just when something is unwritten, or there are props
  and the act isn't Last time already. The failure that it reports is that write's. That each key and
  signal gets there with the act as it's shown, standard error and the exit codes are only tested.
- **The file.** What's written decodes to exactly the same book. Every act that's read is checked for
  overlapping props and for somebody standing on nothing, and no act that's played can fail that
  check. A file holds no verdict, so each is earned as above, but its ratings, even Best's, are taken
  on trust. The program writes files only by the standard library's atomic update. That this leaves
  the old book or the new one after a kill, a power cut or a failing disk is tested by simulation.
  When the book is written, that the next run loads it, the messages, and that the checksum catches
  damage are only tested.
- **The screen.** The header is given the true total of applause, and the verdict's text begins with
  "★ ENDLESS" just when the routine has been judged endless. Where those go, and all else that's
  drawn, is only tested.

That nobody leaves the tent is part of a position's type, so it follows from the lack of panics.
Queuing, the cues, which key does what, and that the act waits behind a dialog are only tested.

## The code

| In src/ | What it has |
|-|-|
| ring, rigging | The ring's measurements, and the props |
| motion, hoops, seesaw, flight | The physics, in whole numbers, and predicting an arc |
| troupe, leap, act | The tumblers, their decision to jump, and one tick of the whole act |
| applause, tally, routine | Scoring, adding up a stretch of the act, noticing a loop, and undoing a tick |
| rules, future, verdicts | What's proved of each tick, of many ticks, and of each kind of loop |
| app, edits, view, main | The player's commands, taking them back, the keys and the terminal |
| book, book_file, closing, dialogs | The book of acts, its file, its last write, and the prompt and the list |
| drawing, scenery, figures, picture, scoreboard | What the screen shows |
