# Reviews

## 2027-01-09, at bff09e9
One minor bug, which loses nothing. None found in the walking, the worlds or the stars.

Tried in the built program, on a terminal:
- 80 random walks with `u`, each quit, reopened, retraced and finished by the guide. Half were saved by
  the build from before loops were dropped. Also the ticket's cases 1 to 6, and stray keys after `r`.
- Quitting, signals, Ctrl-Z, a closed or stalled terminal, 60 kills during play, and failing writes.
- Two and six games at once. Files cut short, swapped or erased, stray files, links and odd folders.
- The ends of `--seed` and `--world`, terminals from 1 by 1 to 500 by 150, the spyglass straight around
  world 8, and a voyage of 2,000 worlds, whose page takes 5 s if it's opened at once.

A separate caller made 50,000 worlds, and none gave up.

### Bugs
1. **Minor: a file that's damaged during a game doesn't stop that game's saving.**
   - Input: with no logbook, start with `--seed 1`, type `dd` and wait a second. From another terminal,
     run `truncate -s 3` on the logbook's `seed-1/world-1`. Type `w`, and wait for "Not saved". Type
     `nwasd` and `q`, and start again with no options.
   - Right: nothing is written once the damage is found, so she's in world 1 and there's no `world-2`.
     NOTES.md says "One damaged file stops all of that game's saving", the ticket on loops confirms
     that, and README.md says "that game saves nothing more".
   - Seen: quitting says that `world-1` is damaged, and leaves it alone. But the game went on saving,
     and she comes back in world 2 with Steps 4. Damage that's there at the start does stop all saving.

### For the owner to decide
README.md or NOTES.md gives each of these, but a player could be hurt. All are with `--seed 1`.
1. **Should one key in a forgotten game replace a walk, with no warning?** Start two games. In the
   second, type `ssaaww` and `q`, which saves Gates 1/1 and Steps 6. In the first, press just `g`, or `a`,
   which a gate refuses, and then `q`. The next start has Gates 0/1 and Steps 0. The later save wins, as
   README.md says, but rule 9 is "No single key loses an unfinished walk". Records are kept.
2. **Should `u` skip a loop that turned the swing?** This is the open question in NOTES.md. After
   `dddsa` she's two tiles from home, and `u` takes five presses, back around the corner. The ticket
   makes no exception, and these are the loops that the game is about.
3. **Should a damaged `last-seed` hide the voyage?** Type `dd` and `q`, and cut that file short. The next
   game has a random seed and says "Not saved". Remove the file, as README.md advises, and the next one
   begins another random voyage. Hers is intact, but only `--seed 1` finds it, and nothing tells her so.

## 2027-01-09, a second review, at 6c41c96
One minor bug, which takes a very long voyage. None found in the map, the walking or the stars. The code
hasn't changed since the review above, so its bug and its questions stand.

Tried in the built program, on a terminal:
- 13,000 moves in 60 worlds, each predicted from the drawn map alone: walls, gates, passages, pegs and
  sand. 1,800 looks through the spyglass, compared with walking there. Three stars in each of those
  worlds, with a quit halfway.
- The ticket's cases 7 and 8. Records saved by the build from before loops were dropped. Five games
  saving different finishes of one world at once.
- Walks of 20,000 steps, keys typed far ahead of the screen, keys after `q` or Ctrl-C, and odd or
  unfinished escape sequences. Ctrl-Z between `r` and `r`, or followed by `bg` or a kill.
- Empty, missing and odd values of `HOME`, `XDG_STATE_HOME` and `TERM`, and resizing around the size
  where the planet and the legend go.

### Bugs
1. **Minor: a step taken just before `b` isn't saved while the page is loading, and can be lost.**
   - Input: with no logbook and `--seed 1`, type `wasdn` 1,000 times, and `q`. Start with `--world 1`,
     which shows Steps 3. At once type `d`, and `b` a tenth of a second later. Three seconds after that,
     while the page still hasn't appeared, kill the game with SIGKILL. Start with `--world 1` again.
     Or walk 3,000 worlds, and close the terminal a second after `b`, in place of the kill.
   - Right: Steps 4. README.md says that "closing the terminal loses nothing, and a kill loses at most
     the last two seconds". NOTES.md lets the page wait, but not the saving.
   - Seen: Steps 3, in three tries of three each way. With `x` in place of `b`, it's Steps 4. Nothing was
     lost with 300 worlds, the size that the logbook's ticket names, where the page takes about a second.

### For the owner to decide
NOTES.md gives both of these, but a player could be hurt.
1. **Should closing a forgotten game switch voyages?** Start `--seed 1`, and leave it. In another
   terminal, start `--new`, type `wasd` and `q`. Close the first terminal, with no key ever pressed in it.
   The next start is seed 1 with Steps 0. The new voyage is intact, but she needs its random seed to get
   back, and the game lists no seeds. Only the names of the logbook's folders show it.
2. **Should an older version call a sound file damaged?** With `--seed 1`, type `wawwddds` and `q`, which
   earns ★★★. The build at 7c75e70 then says "Not saved", and on quitting that `world-1` is damaged.
   README.md says to remove such a file, which loses a record that today's build reads well. Only
   NOTES.md mentions older versions.
