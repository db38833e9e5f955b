# Reviews

## 2027-01-08, at 6638057: no bug found

Keys below start paused on the opening scene, with no book.

### What I tried
- **Stepping back,** in the built program: the ticket's cases 1 to 4 and 6, the limit, and going back
  through a verdict, during a carry and after fast forward. 300 screens in random runs with edits,
  `u` and `U` had the same text as runs that never went back.
- **The book:** odd and pasted names, odd keys at each question, a full book of 45-prop acts,
  deleting its last entry, and Ctrl-C in each dialog but the list.
- **The file:** links, a missing folder, a file cut short or replaced while in use, and 254 altered
  files with good checksums. Each of those was refused or played, and none crashed the program.
- **The terminal:** sizes from 1 by 1 to 300 by 100, signals, closing it, and a pipe in its place.
- **18,918 random sets of props,** through a scratch caller. No leap missed, the seesaw always had a
  rider, and taking the props away always got everybody flying. All but three reached a verdict.

### For the owner to decide
Each of these follows the rules as they're written, but could hurt a player. The worst is first.

1. **Quitting a forgotten copy wipes what another copy kept.** Start two copies. In one, type
   `pHHHHpKklo`, step 768 times, keep it as "one" and quit. In the other, type `pq`. The book now has
   only Last time: Best and "one" are gone, with no warning. A backup that's put in the book's place
   during a run is lost the same way. Should it notice that the file has changed?
2. **A closed terminal loses the act.** Type `p`, and close the terminal or send SIGTERM. There's no
   Last time. Should those keep it?
3. **A verdict can take hours.** `HHHhhhktrhhkkktrhhhhhhhtrrHhhhhhhtrLlllllllJtrr` adds five
   trampolines. The act is endless, but says "No repeat yet" for 67 minutes, or 5.6 in fast forward,
   since its lap is 65 minutes. About 1 in 100 of the endless random acts needed over 12 minutes, and
   the longest nearly 13 hours. `llKtrLJtrrHHHHHhhhhtrrHHtr` keeps falling, and had no verdict after
   22 hours' worth of ticks. README.md says "a minute or more". Should the player be told?
4. **A quit doesn't always retry a failed write.** With `--book a/c` and no folder a, type `p`, keep
   it as "one", and type `x`. Make the folder, and quit. The ring is bare, so there's no new try and
   "one" is lost. Standard error gives the old failure, and the exit code is 0.
5. **`u` can go forward in time.** Type `KKp`, step 135 times, type `m`, step back 35 times, and type
   `JJm` to put the platform under Pip. `u` then gives tick 135, not 100, and `,` is refused there.
6. **A wrong rating in the file stays for good.** With Best changed to 65535 and the checksum mended,
   the screen shows "Best 65535/s" even while that act is judged at 406. Best can't be deleted. It
   takes a forged file today, but a change to the scoring would do the same to old books.
