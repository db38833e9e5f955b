# Notes

## Open questions
- **Is a loop with a fall in it endless?** The ring has finitely many states, so every act repeats
  sooner or later, even one in which everybody stands still. The program reports each kind of loop,
  but calls it *endless* only if somebody flies and nobody falls. So the opening act, whose throws
  end in the net, leaves the player something to make.
- **Does "clears the hoops" mean every hoop in the ring?** It's taken to mean every hoop that the arc
  meets. Otherwise one hoop in a far corner would stop the whole act.
- **Is a hop up through a hoop and back down one hoop or two?** It counts as two, even if the body
  never leaves the rim. Counting each visit once would about halve the rating of the act in
  README.md, which would no longer always be endless.
- **Is a body that only grazes an open hoop through it?** It's applauded if its waist comes within
  the rim at an open angle, even if it never crosses the hoop's plane. Asking for a crossing would
  take away about one cleared hoop in nine.
- **Must every leap onto the seesaw throw somebody?** A tumbler allows for those who are in the air,
  but not for throws that are yet to happen. If a trampoline sends one of those back to the board
  first, the leap ends safely in a tower. To avoid that they'd have to foresee the whole act.
- **Should a tumbler who is stuck on the ladder jump onto the rider's own end?** They keep waiting,
  and the act is reported as stalled. Jumping would be safe, but would throw nobody.

## Rules that must always hold
1. A tumbler jumps by choice only when the arc clips no hoop and ends on something safe. Unless I
   change the props while they're in the air, that's how it goes.
2. A routine is called endless only when every performer and prop is back in exactly the same
   state, so it really does repeat forever.
3. A miss always lands in the net. Nobody hits the floor or leaves the tent.
4. A landing on one end of the seesaw throws whoever stands on the other, and nothing else does.
5. More hoops cleared, or more bodies aloft, always earns more applause.
6. Props never overlap, and an edit that's refused changes nothing.
7. Any edit withdraws the verdict, and whoever loses their platform to it ends in the net.
8. No tick, edit or drawing panics, since that would cost the player the act.
9. The act is never stuck for good. Taking the props away always gets everybody flying again.

## Other rules that a player would notice
- A tumbler jumps only on a cue, about twice a second, and from the middle of a platform.
- A tumbler prefers the arc with the most hoops, and waits up to eight cues for it. One who reached a
  platform by their own leap prefers the seesaw.
- Nobody jumps for the seesaw unless they expect a rider on its other end. Riders who end up on one
  end form a tower, and share the next throw's energy. If all four are on the seesaw, Pip slides
  down a rope and walks to the ladder.
- A tumbler with no leap after eight cues slides down a rope and walks to the ladder. On the ladder
  they keep waiting, which can stall the act.
- Platforms, the ladder's top and the seesaw are safe. A trampoline is safe only if the bounce ends on
  one of those, within 12 seconds of the takeoff.
- A throw isn't a choice. It always goes outward, and may clip a hoop or miss.
- A hoop is open to a path that's at least 45 degrees off its plane. It judges a body whose waist is
  within its rim, on each approach to its middle. So an arc that peaks inside a hoop can clip it on
  the way up or on the way down. It counts twice only if it goes through one way and then back.
- Tumblers pass each other in the air, and pass surfaces on the way up. One who clips a hoop, hits
  the side of the tent or has their platform moved drops straight into the net, past any props.
- A hoop sees a body only where it is on each tick, so a fast one can shave the rim between two.
- The roof turns a body back, and that isn't a miss.
- Tumblers queue for a platform's middle, but one who lands right on it may wait beside the first.
- After an edit the act goes on from where it was, so the same props can settle into different loops.
- An endless routine needn't use every tumbler or the seesaw. Bouncing forever is enough.
- The ladder and the seesaw can't be moved, and nothing is saved when the program ends.
