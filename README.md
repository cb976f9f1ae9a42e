# Home After Midnight

This is a small strategy game for a web browser. A teenager has twelve creaky stairs to climb before
dawn, and a meter of quiet to pay for them with. After each move, a parent shifts the cat, the
laundry basket or the open door. The page plays either role without a mistake, and afterward it
shows you the step where you overspent.

## Running it and playing

    stet run --watch     # serves it at http://127.0.0.1:8080
    stet prove           # proves the claims
    stet test --scripts  # runs the tests, which need Chromium and can take twenty minutes

Be the Teenager or the Parent, share the screen as Two players, or Watch the page play itself. Move
with the buttons, the circles in the picture or the number keys. **Rules** lists the other keys.

For a first game, open the page with nothing saved. It's 2:00 on night 1, and you're the teenager,
with 11 on the meter. Let the page reply after each move.

1. Step five times. The meter holds 11, 11, 11, 10 and then 7.
2. Stretch, Step and Stretch. It falls to 5, to 3 as you land on the cat, and then to 0.
3. Wait, which brings it back to 1, and Stretch.

The night ends at 4:30 with "In bed, and nobody knows." and two stars.

## The rules

### Three that must always hold

1. **Noise and recovery use whole points, and the meter never exceeds its cap** of 12.
2. **A safe reserve that's shown is enough against every legal reply.** It's the least quiet with
   which the climb is *winnable*, which means that the teenager can get to bed whatever the parent
   does.
3. **The review blames a step only if it turned a winnable climb into a lost one.**

### Moves

- The teenager **steps** up one stair and pays its creak, **stretches** up two and pays the second
  one's creak plus 1, or **waits** and gets 1 back. Each move takes a quarter of an hour.
- Landing on the **cat** adds 3, and landing in the light of the **open door** adds 2. Nobody can
  land on the **basket**. The refrigerator's **hum** covers up to 3, at the times on the timeline.
- The parent then has to shift one thing, and never the same one twice running. The cat or the
  basket goes to the nearest empty stair above or below, or the next door is opened instead.
- The house sleeps on at 0, and wakes at a noise that's more than what's left. The teenager wins by
  reaching stair 12 unheard, even on the stroke of 5:00.

The meter always shows the safe reserve. **Hints** adds one for each move, for the teenager's own
stair, and for each stair below the top that's within reach. A stair's number is what has to be left
once they're on it. **Take back** undoes a person's last move, and any reply to it.

### Waiting for the hum

A person who plays the teenager can also **Wait for the hum**, if a later turn hums. That waits on
every turn until the next one that does, and the parent shifts after each wait as usual. The button
gives that time and what the meter will gain, and with Hints the reserve for making all of those
waits. While the waiting lasts, every reserve and Give up count the waits that are still to come.
The page makes its usual shift, unless that would let go of a win that the waiting gives it.

Taking back, giving up, starting over, or opening or leaving a game in any way stops the waiting,
and nothing resumes it. Hints and the dialogs don't stop it. Take back, the review and a kept game
see only ordinary waits, one for each turn.

### Giving up, and the review

**Give up** is offered on a person's turn exactly when their side can no longer force a win. It
isn't a move, and ends the game where it stands.

Once a game has ended, you can replay it and play on from any moment before the night's ending. The
review marks each move that *overspent*, and each shift that *reopened* a lost climb. It explains
the last of them, and names the move that the page would have made.

**Show why** opens two *lines* from just before a marked move, which the page plays out to the end
of the night. "What it allowed" begins with that move, and whoever made it loses. "What would have
worked" begins with the page's choice, and they win. An *only move* is one that keeps its side's win
when no other would. A line opens at its start, and blames just the moves before the moment on show.
Looking at it changes nothing, so the review is as you left it, and Take back and Start over still
act on the real game. Play on from here makes the line up to that moment the real game, and its moves
for your role count as yours.

### Nights and stars

There are six chosen nights, whose room for error shrinks from four points to none. Nights 7 to 9999
are made up from their numbers, and `?night=500` in the address opens one. Against the page you
always start on the side that can win, so the meter starts lower when you're the parent.

Beating the page earns two stars, or one if that game had *help*. Help is having Hints on during
play, taking a move back, or playing on after the end. The browser keeps the best result for each
night and role, and the sound setting. **Nights** lists the six, and any other on which you have a
star.

### Games that are kept

A game is *under way* while it holds a person's move and hasn't ended. The browser keeps one for
each night and role, with its moves and whether it has had help. It's dropped by Start over, or as
soon as it's no longer under way, and a damaged one counts as not being there.

- Choosing another role or night opens the game that's kept for them, or else starts afresh. A line
  says that a game was picked up, until you play on.
- Back, Forward and typing a new `#fragment` do the same, unless the browser loads the page again.
  So they don't bring back a review, or Hints that were seen before the first move.
- Loading the page opens the night's kept game that was played in last, or else starts as the
  teenager. Any move, or taking one back, is playing. Looking at a game or at its hints isn't.
- If two tabs play the same night and role, the later change is kept, and neither tab's climb
  changes under its player. A game's first help is a change, and leaving it isn't.

## Limits

- Start over doesn't ask first, and can't be undone.
- One move in a forgotten tab replaces a longer game that another tab kept, with no notice. Start
  over drops that game too, even in a tab where nobody has moved.
- If storage is full, the page says so and play goes on. But the whole kept game is lost, and not
  just its last move, and a win's stars aren't saved.
- Hints that are left on, even from a review, count as help for any game that's opened next. That
  costs its second star, with no warning.
- Hints that were seen in another role or tab, or before Start over, aren't help. So they can be
  read as Two players, and used to win two stars as the teenager.
- Nights doesn't list a made-up night for its kept game, so you have to remember its number.
- On a touch screen the parent has circles only if the picture is at least 785 pixels wide, since a
  finger couldn't otherwise tell them apart.
- On a phone that's smaller than 390×780 the tools can cover the lower buttons, and at 320 wide Watch
  is cut off. A phone on its side can't show the whole picture during play.
- It's written in Stet, whose pages are experimental, and has only been tried in Chromium. Nobody
  has listened to its sounds, or tried it with a screen reader.

## What is proved

The proofs cover the rules and the game in memory, for every house and position, whatever is done
and in whatever order. They assume that the code runs to its end, and that Stet's pages work as it
says.

- The three rules that must always hold are proved, for every reserve that the game works out. Any
  less than a reserve isn't enough, and every move that lost a winnable climb is blamed.
- The legal moves, their prices, the endings and the stairs that Hints number are just as above.
- A teenager who holds the reserve always has a move that keeps it, and gets to bed by keeping it.
  The move that the page picks never throws away a win.
- Wait for the hum and Give up are offered just when the rules say. The waiting leaves the same game
  as pressing Wait each time, given the same shifts, and nothing resumes it once it has stopped.
- The review picks the loser's last slip, and they can win by trying again from there. Its figures
  for an overspent move are true.
- Both lines are legal play with the right winner and the right only moves. Looking at one changes
  nothing else in the game.
- A win is worth what the rules say, and adding it to the stars keeps every best result.
- There's something to keep exactly while a game is under way, and opening that brings back the same
  moves and help. Even a damaged one opens as a legal climb.

That a made-up night can be won in either role is **checked each time that one is opened**. The page
draws houses until the proved solver accepts one, and would panic if six weren't enough.

## What is only tested

- No proof says what the page draws or says, or which rule a button calls. The tests play at random
  and compare the page with the *plain model*, which is the rules written again with no shared code.
- Saving games and stars is tested in the same way, with two tabs too. Damaged games and a full
  storage are tried on a few examples.
- Back and Forward, and which controls stop the waiting, are tested on examples and at random.
- The tests try winning each of the six nights in either role, and that every number finds a night.
- The layout is measured in a few games and sizes of window, mostly 1280×800 and 390×780. The tests
  see that the buttons are in view, that no label hides a figure, and that Earlier and Later stay put.
- The keys, double clicks, addresses and muting are tried on a few games.

No test guards how long a move takes.

## The code

In `site/src`, `rules/` is the game, with no vars or views, and `session.stet` holds the one that's
being played. `scene/` draws the house, `panels/` the controls and dialogs, and `review/` the end of
a night. Page tests share `helpers.tests`, and `player.tests` clicks at random for them. Their
browsers load a page again on Back, so the scripts in `test/` drive a real Chromium for that.

Some files restate the code on purpose, and have to be kept apart from what they check. They are
`rules/rulebook.stet`, `rules/winnable.stet`, the plain model in `rules/plain.tests`,
`expected.tests` and `expected_storage.tests`. The same goes for the spec functions.

The page uses Stet's look, icons, dialog, shortcuts and tooltips, and leaves out four other parts.

- It has no widgets/tabs, since choosing a role opens another game, and a line needs the arrow keys.
- It has no extra/undo, since a climb keeps its own history, which the review's proofs are about.
- It has no extra/data_table, since a line's moves have one order, and nothing to sort or filter.
- It has no widgets/toasts, since its notices have to stay in view for as long as they're true.
