# Notes

No question about the spec is open.

## Rules that must always hold
1. A tumbler jumps by choice only when the arc clips no hoop and ends on something safe. Unless I
   change the props while they're in the air, that's how it goes.
2. A routine is called endless only when every performer and prop is back in exactly the same
   state, so it really does repeat forever. Any edit withdraws the verdict, as does bringing an act
   back, and nothing in a file can stand in for it.
3. A miss always lands in the net, and so does whoever loses their platform when it's moved or
   removed. Nobody hits the floor or leaves the tent.
4. A landing on one end of the seesaw throws whoever stands on the other, and nothing else does.
5. More hoops cleared, or more bodies aloft, always earns more applause.
6. Props never overlap, and an edit that's refused changes nothing.
7. No tick, edit, drawing or file crashes the program, since that would cost me the act.
8. The act is never stuck for good. Taking the props away always gets everybody flying again.
9. An act that's brought back goes on, tick for tick, exactly as it would have from that moment,
   even in another run.
10. Stepping back never changes the props or the book. Going as far forward again leaves the screen
    as it was, apart from the pace and any message, and the act goes on as if I'd never gone back.
11. However the program or a write ends, the file holds the whole old book or the whole new one.
12. An act that I've kept leaves the book only when I replace or delete it, and Best never gets
    worse, however many copies are running.
13. Nothing that I type in the name prompt changes the props or quits, except Ctrl-C.

## Other rules that a player would notice

### Leaps
- A tumbler jumps only on a cue, about twice a second, and from the middle of a platform. They queue
  for that spot, but one who lands right on it may wait beside the first.
- Platforms, the ladder's top and the seesaw are safe. A trampoline is safe only if the bounce ends
  on one of those, within 12 seconds of the takeoff.
- An arc "clears the hoops" if it clears every hoop that it meets. It needn't meet them all.
- A tumbler prefers the arc with the most hoops, and waits up to eight cues for it. One who reached
  a platform by their own leap prefers the seesaw.
- A tumbler with no leap after eight cues slides down a rope and walks to the ladder. On the ladder
  they keep waiting, which can stall the act.
- Nobody jumps for an end of the seesaw unless they expect a rider on the other, even if they're
  stuck on the ladder. They allow for those in the air, but not for throws that are yet to happen,
  so a leap may throw nobody.

### The seesaw, the hoops and the tent
- The ladder and the seesaw can't be moved.
- A throw isn't a choice. It always goes outward, and may clip a hoop or miss.
- Riders who end up on one end form a tower, and share the next throw's energy. If all four are on
  the seesaw, Pip slides down a rope and walks to the ladder.
- A hoop is open to a path that's at least 45 degrees off its plane. It judges a body whose waist is
  within its rim, on each approach to its middle, so a graze counts. It sees a body only where it is
  on each tick, so a fast one can shave the rim between two.
- An arc that peaks inside a hoop can clip it on the way up or on the way down. It counts as two
  hoops only if it goes through one way and then back, even if the body never leaves the rim.
- Tumblers pass each other in the air, and pass surfaces on the way up. The roof turns a body back,
  and that isn't a miss.
- One who clips a hoop, hits the side of the tent or loses their platform drops past any props.

### Verdicts
- Every act repeats sooner or later, and each kind of loop is reported. An endless one needn't use
  every tumbler or the seesaw, since bouncing forever is enough.
- After an edit the act goes on from where it was, so the same props can settle into different
  loops.

### Stepping back
- Arcs and red marks that had faded come back, and the meter and the crowd are as they were.
- Before the tick of its verdict an act has none, so it's kept without a rating. The verdict returns
  on the same tick.
- "Can't step back any further." goes at the next command, or the next tick. Other refusals outlast
  a tick, but a step back clears them.

### Taking back
- Bringing an act back ends any carrying, and clears the dotted arcs, the red marks and the meter of
  recent applause.
- A carry counts as an edit once the prop has been moved, turned or removed, even if it's then put
  back where it was. Until then, like a refused edit, it isn't taken back, doesn't limit stepping
  back, and leaves `U` its work.
- `u` after `U` gives the act from before the edit again, however long the act has run meanwhile.
- Bringing an act back from the book is one of the 100 edits, and leaves nothing to redo.
- Edits aren't kept from one run to the next.

### Keys
- Alt-Esc counts as two presses of Esc, since most terminals send the two alike.
- When asked for a `y`, Esc closes the book or the prompt, an Alt key leaves the question open, and
  any other key is a no.

### The book
- A name that's too long, or isn't printable ASCII, is refused and never cut short. The prompt stays
  open after a refusal. Capitals matter, so "best" is an ordinary name.
- An act that replaces another is the newest. An act with no props can be kept under a name.
- Best and Last time can't be deleted. Ratings are compared as they're shown, in whole numbers.
- After a signal the program has five seconds to keep Last time. A second SIGINT ends it at once.

### The file
- It has a checksum, so an empty file, or one that was edited by hand, is damaged.
- The rules also forbid a prop outside the tent or on a fixture, somebody flying or falling below
  the net, and names that the prompt would refuse.
- A copy waits for as long as another is in the middle of a write.
- If a copy's unwritten acts don't fit in the file, its book lists them with all of the file's, and
  refuses new names. They're written once enough acts have been deleted.
- If the file is replaced by one with a lesser Best, a running copy still shows the better one, and
  puts it back with its next write.
- A quit whose act is Last time already changes nothing, so it doesn't rewrite a file that has gone.
- After a failed write, the warning takes the hint's place until a write succeeds. A refusal hides
  it until that refusal goes.
