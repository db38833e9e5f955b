# Notes

## Open questions
- **Is a loop with a fall in it endless?** The ring has finitely many states, so every act repeats
  sooner or later, even one in which everybody stands still. The program reports each kind of loop,
  but calls it *endless* only if somebody flies and nobody falls. So the opening act, whose throws
  end in the net, leaves the player something to make.
- **Does "clears the hoops" mean every hoop in the ring?** It's taken to mean every hoop that the arc
  meets. Otherwise one hoop in a far corner would stop the whole act.

## Rules that must always hold
1. A tumbler jumps by choice only when the arc clips no hoop and ends on something safe. Unless I
   change the props while they're in the air, that's how it goes.
2. A routine is called endless only when every performer and prop is back in exactly the same
   state, so it really does repeat forever.
3. A miss always lands in the net. Nobody hits the floor or leaves the tent.
4. A landing on one end of the seesaw throws whoever stands on the other, and nothing else does.
5. More hoops cleared, or more bodies aloft, always earns more applause.
6. Props never overlap, and an edit that's refused changes nothing.
