# Notes

## Open questions
- Should Alt-Esc be ignored like the other Alt keys? Most terminals send it just as they send two
  quick presses of Esc, so it's taken as those, and closes a dialog.

## Rules that must always hold
1. A tumbler jumps by choice only when the arc clips no hoop and ends on something safe. Unless I
   change the props while they're in the air, that's how it goes.
2. A routine is called endless only when every performer and prop is back in exactly the same
   state, so it really does repeat forever.
3. A miss always lands in the net. Nobody hits the floor or leaves the tent.
4. A landing on one end of the seesaw throws whoever stands on the other, and nothing else does.
5. More hoops cleared, or more bodies aloft, always earns more applause.
6. Props never overlap, and an edit that's refused changes nothing.
7. Any edit withdraws the verdict, and so does bringing an act back. Whoever loses their platform
   when it's moved or removed ends in the net.
8. No tick, edit or drawing panics, since that would cost the player the act.
9. The act is never stuck for good. Taking the props away always gets everybody flying again.
10. An act that's brought back goes on, tick for tick, exactly as it would have from that moment,
    even in another run.
11. However the program or a write ends, the file holds the whole old book or the whole new one.
12. Nothing in a file can crash the program, or show ★ ENDLESS for an act that isn't.
13. Stepping back and then forward by as many ticks leaves the screen as it was, apart from the pace
    and any message, and the act goes on as if I'd never gone back.
14. Stepping back never changes the props or the book.
15. An act that I've kept leaves the book only when I replace or delete it, and Best never gets
    worse, however many copies are running.
16. Nothing that I type in the name prompt changes the props or quits, except Ctrl-C.

## Other rules that a player would notice

### The act
- Every act repeats sooner or later, and each kind of loop is reported. One is *endless* only if
  somebody flies and nobody falls, so the opening act isn't.
- An arc "clears the hoops" if it clears every hoop that it meets. It needn't meet them all.
- A hop up through a hoop and back down counts as two hoops, even if the body never leaves the rim.
- A body that grazes an open hoop has cleared it, even if it never crosses the hoop's plane.
- A leap onto the seesaw needn't throw anybody. A tumbler allows for those who are in the air, but
  not for throws that are yet to happen, so the leap can end safely in a tower.
- A tumbler who is stuck on the ladder never jumps onto the rider's own end. They keep waiting, and
  the act is reported as stalled.
- A tumbler jumps only on a cue, about twice a second, and from the middle of a platform.
- A tumbler prefers the arc with the most hoops, and waits up to eight cues for it. One who reached a
  platform by their own leap prefers the seesaw.
- Nobody jumps for the seesaw unless they expect a rider on its other end. Riders who end up on one
  end form a tower, and share the next throw's energy. If all four are on the seesaw, Pip slides
  down a rope and walks to the ladder.
- A tumbler with no leap after eight cues slides down a rope and walks to the ladder. On the ladder
  they keep waiting, which can stall the act.
- Platforms, the ladder's top and the seesaw are safe. A trampoline is safe only if the bounce ends on
  one of those, within 12 seconds of the takeoff.
- A throw isn't a choice. It always goes outward, and may clip a hoop or miss.
- A hoop is open to a path that's at least 45 degrees off its plane. It judges a body whose waist is
  within its rim, on each approach to its middle. So an arc that peaks inside a hoop can clip it on
  the way up or on the way down. It counts twice only if it goes through one way and then back.
- Tumblers pass each other in the air, and pass surfaces on the way up. One who clips a hoop, hits
  the side of the tent or has their platform moved drops straight into the net, past any props.
- A hoop sees a body only where it is on each tick, so a fast one can shave the rim between two.
- The roof turns a body back, and that isn't a miss.
- Tumblers queue for a platform's middle, but one who lands right on it may wait beside the first.
- After an edit the act goes on from where it was, so the same props can settle into different loops.
- An endless routine needn't use every tumbler or the seesaw. Bouncing forever is enough.
- The ladder and the seesaw can't be moved.

### Stepping back
- The verdict's line goes back too. Before the tick of its verdict an act has none, so it's kept
  without a rating. The verdict returns on the same tick, and Best stays meanwhile.
- Arcs and red marks that had faded come back, and the meter and the crowd are as they were.
- "Can't step back any further." goes at the next command, or the next tick. Other refusals outlast
  a tick, but a step back clears them.
- Picking a prop up or letting it go doesn't limit stepping back, and nor does a refused edit. Taking
  back a carry still gives the moment of the pickup, even if I stepped back from there.
- When a `y` is asked for, a comma is a no like any other key.

### Taking back
- Bringing an act back ends any carrying, and clears the dotted arcs, the red marks and the meter of
  recent applause. The total applause, the cursor and the pace stay as they are.
- Taking back a carry gives the act as it was when the prop was picked up. A carry counts once
  the prop has been moved, turned or removed, even if it's then put back where it was.
- A refused edit, or a carry that has changed nothing, isn't taken back and leaves `U` its work.
- `u` after `U` gives the act from before the edit again, however long the act has run meanwhile.
- Bringing an act back from the book is one of the 100 edits, and leaves nothing to redo.
- Edits aren't kept from one run to the next.

### The book
- A name that's too long, or isn't printable ASCII, is refused and never cut short. The prompt stays
  open after a refusal. Capitals matter, so "best" is an ordinary name.
- An act that replaces another is the newest. An act with no props can be kept under a name.
- When asked for a `y`, Esc closes the book or the prompt, and any other key goes back to it. An
  Alt key leaves the question open.
- Best and Last time can't be deleted. Ratings are compared as they're shown, in whole numbers.
- After a signal the program has five seconds to keep Last time, and a second SIGINT ends it at once.

### The file
- It has a checksum, so an empty file, or one that was edited by hand, is damaged.
- The rules also forbid a prop outside the tent or on a fixture, somebody flying or falling below
  the net, and names that the prompt would refuse.
- A rating in the file is shown in the book and as "Best N/s" without being earned again.
- A copy waits for as long as another is in the middle of a write.
- If a copy's unwritten acts don't fit in the file, its book lists them with all of the file's, and
  refuses new names. They're written once enough acts have been deleted.
- If the file is replaced by one with a lesser Best, a running copy still shows the better one, and
  puts it back with its next write.
- A quit whose act is Last time already changes nothing, so it doesn't rewrite a file that has gone.
- After a failed write, the warning takes the hint's place until a write succeeds.
