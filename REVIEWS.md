# Reviews

## 2027-01-08, of 0c6dadd

I tried the built page in Chromium 156, with real clicks, taps, keys and history, and found two bugs.
Both need the browser's Back button, and an address that was typed or followed from a link. I saw
both under `stet run`, and with the built site on a plain file server. Each case starts with nothing
saved.

### Bug 1: Back shows an old copy of a game, and the next move overwrites the kept one

1. Open `/`, which is night 1 as the teenager. Step once, and let the page reply.
2. In the same tab, type the address `/?night=2`, and then choose night 1 under Nights. The game is
   picked up on stair 1.
3. Turn Hints on, and Step four more times. It's 3:15, on stair 5, with 7 on the meter.
4. Press the browser's Back button.
5. Step.

**Right:** step 4 shows the kept game, at 3:15 on stair 5, which has had help and is worth one star.
README.md says that Back and Forward go back to the game that's kept. Its exception is for two tabs,
and this is one.

**Seen:** step 4 shows 2:15, on stair 1, with 11, and no notice. A reload then still finds the right
game. But step 5 replaces it with a game of two steps that has had no help, so the later moves are
lost without warning. Going on with Step three times, Stretch, Step, Stretch, Wait for the hum and
Stretch ends in "★★ You won without any help", and two stars are saved.

A shorter way: open `/`, type `/?night=1`, Step three times, and press Back. The teenager is in the
hall at 2:00. Wait and reload, and the three steps are gone.

### Bug 2: Waiting for the hum resumes after going to another night and back

1. Open `/?night=3`, choose Two players, and press Wait for the hum.
2. In the same tab, type the address `/?night=4`. Then press Back.
3. Press Cat down.

**Right:** it's the teenager's move at 1:45, with 10, as in the ticket's case 4. The ticket and
README.md say that going to another night stops the waiting, and that nothing resumes it.

**Seen:** after Back the page still says "Waiting for the hum, until 2:00." Cat down is followed by
another wait, so it's the parent's turn at 2:00, with 11. It happens against the page too. On night
5, press the button at 1:15, leave for `/?night=4` at once, and come back after three seconds. The
page goes on waiting for the teenager until 2:00.

### For the owner to decide

README.md allows each of these, and I saw each happen. They could still hurt a player.

- **A forgotten tab can wipe out a longer game.** Step once, open a second tab, and make three more
  steps there with Hints. One move in the first tab replaces that game and its help, with no notice.
  Start over in a tab where nobody has moved drops the other tab's game too.
- **Start over can't be undone.** It's next to Take back, doesn't ask, and drops the kept game.
- **Full storage loses the whole kept game,** and not just its last move. The page does say that the
  game couldn't be saved.
- **Hints in one role aren't help in another.** Two players starts from the teenager's position and
  meter, so its hints can be read and turned off, and the teenager's game is still worth two stars.

### What else I tried, and found right

- My own model of the rules, written from README.md, against 51 random two-player games on 17
  nights from 1 to 9999, with taking back, reloads, giving up and waiting for the hum. At 1,138
  moments it agreed on the meter, prices, reserves, stairs' numbers, colors and Give up. It also
  agreed on each review's marks, and on the legality, winner and only moves of 68 lines.
- Double clicks and double taps on 20 controls, and a held Enter or number key. Each acted once.
- Eleven odd addresses, seven damaged or oversized kept games, saved stars that were cut short, and
  blocked storage. None stopped play. Six nights that I timed each loaded in under 0.4 seconds.
- The teenager's four buttons and Give up stayed in view through 36 games with Hints on, at 1280×800
  and at 390×780 with and without touch. Smaller phones weren't asked for, and fit less well: at
  360×740 the tools can cover 12 pixels of the lower buttons, and at 320 wide Watch is cut off.

I didn't listen to the sounds, or try another browser.

## 2027-01-08, second review, of fa4d232

I tried the built page in Chromium 156, on a plain file server, and looked where the review above
didn't. I found one small bug, which loses nothing. The code hasn't changed, and I saw bugs 1 and 2
again, so both are still open and matter more.

### Bug 3: The replay's Earlier button jumps away from the pointer after one click

1. With nothing saved, open `/` at 1280×800. Win with the keys 1, 1, 1, 1, 1, 2, 1, 2, 4 and 2,
   letting the page reply to each.
2. Click the middle of Earlier, the left arrow under the chart, four times without moving the mouse.

**Right:** the replay goes back four moments. That's how anyone steps through it, and the button does
stay put between the other moments of this game.

**Seen:** it goes back one. The first click moves the button, which is 32 pixels high, down by 40.
The other three clicks land on the caption and do nothing, whether they're quick or a second apart.
It's the same at 1920×1080. At 390×780 with touch the button moves 35 pixels, and the later taps miss
too. It also jumps after a loss, as on night 6 with Stretch three times. The arrow keys work.

### For the owner to decide

Nothing rules these out, and I saw each happen.

- **Hints that were turned on in a review can cost another game its second star.** Step once on
  night 2, win night 1, press Hints, and then Next night. Night 2's kept game has now had help, for
  good. README.md allows it, but the page gives no warning, and at a night's ending Hints shows
  nothing but its lit button.
- **A kept game on a made-up night is hard to find again.** Play a little of "Some other night", and
  choose night 2. The game is kept, but Nights doesn't list it and the browser's history doesn't hold
  it. The player has to have remembered its number.
- **On a phone the parent's circles are easy to mistake.** At 390×780 they're 12 pixels wide and
  almost touch. A tap 7 pixels right of the middle of Cat down made Cat up, and taking that back
  costs a star. The buttons are large enough.
- **A phone on its side can't show the whole picture during play.** At 780×390 it's 555 pixels high,
  and the move buttons begin more than two screens from the top.

### What else I tried, and found right

- Playing against the page, where the last review modeled two players. My own model of the rules
  followed 111 random games as Teenager or Parent, on chosen and made-up nights, at 1280×800 and at
  390×780 with and without touch. They used keys and circles, with Hints, taking back, reloads, a
  visit to Watch, giving up, and playing on from the replay or a line. It agreed at 6,665 moments on
  the position, meter and reserve. It also agreed on the kept game and its help, Give up, the number
  of marks, the explanation's figures and the stars for 189 wins. None of the page's 1,612 moves
  threw away a win.
- Keys while a dialog is open, with Ctrl, Alt, Meta or Caps Lock, and from the number pad. None acted
  when it shouldn't. Escape closes a dialog over a line and leaves the line, and the focus comes back.
- Double clicks and taps at nine points on each night's card, in three window sizes. None reached the
  game under the dialog.
- Stars: two tabs that win the same night, a win on a page that Back brought back, and a list of
  1,000 nights. None was lost. A win with full storage isn't saved, and the page says so.
- Opening 600 made-up nights in one tab. The slowest took 0.2 seconds, or 0.7 with the processor
  slowed six times, and the heap grew from 4 to 7 MB. Watch plays night 9999 to its end.
- Muting 30 times during play, and from another tab. No audio context was left open.

I didn't listen to the sounds, or try another browser or a screen reader.
