# Reviews

The owner has decided all ten cases below. Cases 1, 2, 4, 7 and 10 are fixed, and the rest stay.

## 2027-01-08, at 6638057: no bug found

Keys below start paused on the opening scene, with no book.

### What I tried
- **Stepping back,** in the built program: the ticket's cases 1 to 4 and 6, the limit, and going back
  through a verdict, during a carry and after fast forward. 300 screens in random runs with edits,
  `u` and `U` had the same text as runs that never went back.
- **The book:** odd and pasted names, odd keys at each question, a full book of 45-prop acts,
  deleting its last entry, and Ctrl-C in each dialog but the list.
- **The file:** links, a missing folder, a file cut short or replaced while in use, and 254 altered
  files with good checksums. Each of those was refused or played, and none crashed the program.
- **The terminal:** sizes from 1 by 1 to 300 by 100, signals, closing it, and a pipe in its place.
- **18,918 random sets of props,** through a scratch caller. No leap missed, the seesaw always had a
  rider, and taking the props away always got everybody flying. All but three reached a verdict.

### For the owner to decide
Each of these follows the rules as they're written, but could hurt a player. The worst is first.

1. **Quitting a forgotten copy wipes what another copy kept.** Start two copies. In one, type
   `pHHHHpKklo`, step 768 times, keep it as "one" and quit. In the other, type `pq`. The book now has
   only Last time: Best and "one" are gone, with no warning. A backup that's put in the book's place
   during a run is lost the same way. Should it notice that the file has changed?
2. **A closed terminal loses the act.** Type `p`, and close the terminal or send SIGTERM. There's no
   Last time. Should those keep it?
3. **A verdict can take hours.** `HHHhhhktrhhkkktrhhhhhhhtrrHhhhhhhtrLlllllllJtrr` adds five
   trampolines. The act is endless, but says "No repeat yet" for 67 minutes, or 5.6 in fast forward,
   since its lap is 65 minutes. About 1 in 100 of the endless random acts needed over 12 minutes, and
   the longest nearly 13 hours. `llKtrLJtrrHHHHHhhhhtrrHHtr` keeps falling, and had no verdict after
   22 hours' worth of ticks. README.md says "a minute or more". Should the player be told?
4. **A quit doesn't always retry a failed write.** With `--book a/c` and no folder a, type `p`, keep
   it as "one", and type `x`. Make the folder, and quit. The ring is bare, so there's no new try and
   "one" is lost. Standard error gives the old failure, and the exit code is 0.
5. **`u` can go forward in time.** Type `KKp`, step 135 times, type `m`, step back 35 times, and type
   `JJm` to put the platform under Pip. `u` then gives tick 135, not 100, and `,` is refused there.
6. **A wrong rating in the file stays for good.** With Best changed to 65535 and the checksum mended,
   the screen shows "Best 65535/s" even while that act is judged at 406. Best can't be deleted. It
   takes a forged file today, but a change to the scoring would do the same to old books.

## 2027-01-08, at 8b24176, where the review above didn't look: no bug found

Keys start as they do above.

### What I tried
- **README.md's first act, typed while it runs,** at 5,000 random timings through a scratch caller.
  It was always endless, at 381 to 439 applause a second.
- **33,355 random sets of props,** through that caller, looking at the choice of a leap, riders on
  both ends, and the width of the verdict's line, which always fitted. Cases 8 and 9 came from these.
- **Speed:** rings packed with trampolines, alone or among hoops, answered keys at once in fast
  forward. Nearly nine minutes of fast forward with no verdict kept full pace, in 10 MB.
- **The terminal:** 256 colors, 16 and none, the C locale, Ctrl-L, and Ctrl-Z in the middle of a name.
  Fifty screens came back with the same colors when stepping back, through a verdict.
- **The dialogs:** Ctrl and Alt keys, a pasted `y`, deleting twice over, and a paste of 100 KB.
- **The file:** 16 odd values of `--book`, such as a folder, a device, 1 GB and a name of 255 bytes.
  Writes that hit a size limit left the last whole book, and renaming its folder in use lost nothing.

### For the owner to decide
No written rule forbids these. They're numbered on from the six above, and the worst is first.

7. **An Alt key closes the name prompt, and the rest of the name runs as commands.** Type
   `pHHHHpKklo`, step 100 times, and type `smy act`, Alt-Backspace to rub out a word, and `unique`.
   The `u` takes back the hoop and the `q` quits. No named act is kept, and Last time has 2 props of
   the 3. Alt-F in its place starts fast forward, so the moment is out of `,`'s reach in a second.
   Terminals send Alt as Esc and a key, and Esc is meant to close the prompt, so I don't call it a
   bug. Ctrl-W, Ctrl-A and Ctrl-E do edit the name. Should Alt keys leave the prompt open?
8. **A tumbler can pass up a safe leap, and then take the rope.** Type `HhhhhhhkkkplllllKkkorrr`, and
   step 330 times. Otto has let a safe leap go by in the hope of a better one, has none on his last
   cue, and slides down. It happened with about 1 in 90 of the random sets, and such a lap can't earn
   "never touches the floor". Should he take the last safe leap that he'll get?
9. **With a rider on each end, one is drawn sunk into the board.** Type `hhhKtrrHHHhhhhhkkktr`, and
   step 740 times. The right end is up, but Pip is as low as Otto. A leap can also be aimed at an end
   that has a rider then. About 1 in 1,000 of the random sets had riders on both ends.
10. **The act runs on behind the help,** which hides the ring and ignores space. Step 135 times, type
    space and `?`, and read for 12 seconds. Pip's miss is now too far back for `,`. Should the act
    wait, as it does for the book?
