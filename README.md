# The Perpetual Tumbling Act

A circus act in your terminal. Four tumblers of different weights climb a ladder and leap onto a
seesaw, and each landing throws whoever stands on the other end. You add platforms, trampolines and
turning hoops while they perform. When everyone and everything comes back to exactly the same state,
with somebody flying and nobody falling, your routine is **endless**.

    stet build && tmp/main

It looks best in a UTF-8 terminal with 256 colors and at least 80 by 24 characters.

## Playing

| Key | What it does |
|-|-|
| arrows or `h` `j` `k` `l` | Move the cursor. The capital letters move it further |
| `p`, `t`, `o` | Add a platform, a trampoline or a hoop |
| `m` | Pick up the prop under the cursor, or let go of it |
| `r` | Aim a trampoline, or shift a hoop's timing |
| `x` | Remove the prop |
| space, `.`, `f` | Pause, step by one tick, or fast forward |
| `?`, `q` | Show the help, or quit |

Dotted arcs show the last ten seconds of flights, and red marks show where people hit the net. A
loop can take a minute or more to come around, so fast forward while you wait.

For a first act, type `pHHHHp` to put a platform under each throw, `Kklo` to hang a hoop, and `f`.

Each tick earns `aloft × (aloft + 100 × hoops cleared)` applause, and there are 25 ticks a second.
An endless routine is rated by its applause a second. That first act gets about 400. Can you beat it?

## What's proved

These hold for any props, on every tick that finishes. That no tick panics is only tested.

- A tumbler who jumps by choice lands on a platform or the seesaw without clipping a hoop, unless
  you change the props in the meantime. The geometry of what counts as a clip is only tested, and
  so is that they do jump when they can.
- A routine that's judged endless returns to exactly the same state after each lap, forever, and
  nobody lands in the net. That a loop gets noticed, and that somebody flies in it, is only tested.
- A miss starts a fall, which goes straight down and ends in the net.
- A rider is thrown upward when somebody lands on the seesaw's other end, and otherwise stays put.
  How high is only tested.
- A tick with more bodies aloft or more hoops cleared, and no fewer of the other, earns more
  applause. Counting the hoops is only tested.
- Props never overlap each other, the ladder or the seesaw, and a refused edit leaves the act as it
  was.

That nobody leaves the tent is part of a position's type, and is checked as the program runs wherever
the compiler can't prove it. Queuing, the choice among safe arcs, the keys and the screen are only
tested.

## The code

| In src/ | What it has |
|-|-|
| ring, rigging | The ring's measurements, and the props |
| motion, hoops, seesaw, flight | The physics, in whole numbers, and predicting an arc |
| troupe, leap, act | The tumblers, their decision to jump, and one tick of the whole act |
| rules | What's proved of each tick |
| applause, routine | Scoring, and noticing a loop |
| app, view, main | The player's commands, the keys and the terminal |
| drawing, scenery, figures, picture, scoreboard | What the screen shows |
