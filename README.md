# Home After Midnight

A teenager has twelve creaky stairs to climb before dawn, and a meter of quiet to pay for them with.
After each move, a parent shifts the cat, the laundry basket or the open door. The page knows the
least quiet that gets through from every position. It plays either role, and afterward it marks the
step where you overspent.

    stet run --watch     # serves it at http://127.0.0.1:8080
    stet prove           # proves the claims
    stet test --scripts  # runs the tests, which take a few minutes and need Chromium

It's written in Stet, whose pages are experimental. It has only been tried in Chromium.

## How to play

Be the teenager or the parent, share the screen with a friend, or watch the page play itself. Move
with the buttons, the circles in the picture or the number keys. On a touch screen the parent has
circles only if the picture is at least 785 pixels wide, which keeps them all 24 pixels apart.

- The teenager **steps** up one stair and pays its creak, **stretches** up two and pays the second
  one's creak plus 1, or **waits** and gets 1 back. Each move takes a quarter of an hour.
- Landing on the **cat** adds 3, and landing in the light of the **open door** adds 2. Nobody can
  land on the **basket**. The refrigerator's **hum** covers up to 3, at the times on the timeline.
- The parent then has to shift one thing, and never the same one twice running. The cat or the
  basket goes to the nearest empty stair above or below, or the next door is opened instead.
- The meter holds 12. The house sleeps on at 0, and wakes at a noise that's more than what's left.
  The teenager wins by reaching stair 12 unheard, even on the stroke of 5:00.

The meter always shows the **safe reserve**, and **Hints** adds one for each move, for the
teenager's own stair, and for each stair below the top that they can land on with this move. A
stair's number is what has to be left after landing there, and their own stair repeats the meter's.
When a night ends, you can replay it from the chart and play on from any moment. Each board where
the teenager overspent is framed, and labels that would overlap are merged.

There are six chosen nights, whose room for error shrinks from four points to none. Nights 7 to
9999 are made up from their numbers, and `?night=500` in the address opens one. Against the page you
always start on the side that can win, so the meter starts lower when you're the parent. A win earns
a star, or two without hints, taking back or playing on. The browser keeps the stars and the sound
setting. **Nights** lists the six, and any other night on which you have a star.

## Waiting for the hum

A person who plays the teenager has a fourth button, **Wait for the hum**, on key 4. It waits on
this turn and each one after it, until the next later turn on which the refrigerator hums. Then it's
the teenager's move. It doesn't count as help.

- The parent shifts after each wait as usual, and the next wait follows the shift at once. A line
  over the picture says until when, up to the last shift.
- The button gives that time and what the meter will gain, which stops at 12. With Hints it gives
  the least quiet with which all of those waits can be made and the climb still won, whatever the
  parent does. That can be more than Wait needs, since one wait leaves you free to move after it.
- While the waiting lasts, the meter's reserve, the stair's number, each shift's figure, their
  colors and Give up count the waits that are still to come. Each figure is the least that the meter
  has to hold now. Once the waiting stops, they're the ordinary ones again.
- The page makes its usual shift, unless that would let go of a win that the waiting gives it.
- If no later turn hums, it's greyed, says "No more hum tonight" and does nothing.
- Take back stops the waiting and undoes the last wait. A reload, leaving the page, Back, Forward,
  Start over, giving up, or going to another night or role stops it too, and nothing resumes it.
  Hints and the dialogs don't stop it.
- The review, the lines and a kept game hold ordinary waits, one for each turn, and their figures.
- The page never uses it, so Watch doesn't show it. It has no circle in the picture.

## Giving up, and seeing why

**Give up**, or G, is offered on a person's turn exactly when their side can no longer force a win.
It ends the game where it stands and opens the review. It isn't a move and earns no star. Take back
then undoes the person's last move, and Play on from here works at the last moment too. Both count
as help. On a phone the tools, and so Give up, stay in view at the bottom of the window during play.

The review explains an overspent move by what it did. If it woke the house, that's its cost and what
the meter held. Otherwise it's what it left and the safe reserve just after it, if any meter would
have been enough. A wait also spent time that couldn't be spared, and may have missed the hum.

Every marked move has **Show why**, which opens two *lines* from just before it. "What it allowed"
begins with the move that was made, and "What would have worked" with the page's choice. Then the
page plays both sides until the night ends.

- Whoever made the marked move loses the first line, and wins the second.
- An *only move* is one after which its side can force a win, when no other legal move would do.
- A line opens at its start, also when you switch to it. Clicking one of its moves shows the moment
  just after that move, and any arrow key steps. The picture blames just the overspent moves that
  led to the moment on show, including real ones from before the line.
- Looking at a line changes no game, star or kept game, and a reload forgets it. Back to the review,
  or Escape, returns to the moment that was selected. Take back and Start over act on the real game.
- Play on from here, at any moment before a line's ending, makes the line up to there the real game,
  in the same night and role. It has had help, and the line's moves for your role count as yours.

## Games that are kept

A game is *under way* while it holds a move that a person made, and hasn't ended. The browser keeps
one for each night and each of Teenager, Parent and Two players, with all of its moves and whether
it has had help.

- Choosing a role or a night goes back to the game that's kept for them, or else starts afresh. So
  does Next night. Choosing the role that's on show changes nothing, and nor does choosing a night
  that you're playing. A line says that a game was picked up, until you play on.
- Back and Forward do the same for the night and role that the page had, also from another site. So
  they don't bring back a review, or anything else that isn't kept, such as Hints that were seen
  before the first move. Typing a new `#fragment` counts as one of them. If the browser has let go
  of the page, they load it instead.
- Loading the page opens the night's kept game that was played in last, or else starts as the
  teenager. A move, even the page's reply, or taking one back is playing. Looking at a game, or at
  its hints, isn't.
- Going back to a game with Hints showing counts as help, and that's kept at once.
- Start over drops the kept game, and so does its ending, giving up, or taking back every move of
  your own. Playing on from the review or from a line puts it under way again.
- If two tabs play the same night and role, the later change is kept, with that tab's help. Neither
  tab's climb changes under its player. A game's first help is a change, and leaving it isn't.
- A kept game that can't be read, has an illegal move or isn't under way counts as not being there.
- If a game can't be saved, play goes on and the page says so. Its older copy is dropped, since that
  could come back without a move or the help that it has had since.

## The rules that it keeps

A climb is *winnable* if the teenager can get to bed against every legal reply. That's defined in
`site/src/rules/winnable.stet`, apart from the solver.

The proofs cover the rules, and the game that the page holds in memory. They don't cover what the
page draws or says, which rule a button calls, or the browser's storage and history. They also
assume that the code runs to its end, and that Stet's pages work as it says.

These are **proved** of the rules, for every house and position:

- The legal moves, their prices and the ways a night ends are just those in "How to play", which
  `rules/rulebook.stet` restates. A shift moves exactly one thing, to the nearest place that it can
  go, and never the same one twice running.
- Noise and recovery are whole points, and the meter stays from 0 to its cap. Only waiting raises it.
- The safe reserve of a position or a move is enough against every legal reply, and any less isn't.
  Where none is safe, a full meter isn't enough.
- Wait for the hum names the first later turn that hums. It needs the least quiet that wins after
  all of those waits, whatever the parent does, and gains just what they add to the meter.
- Hints number just the stairs below the top where the teenager is, or can land with this move.
  Each number is the exact reserve for being there. A teenager who lands there can still win exactly
  when the hint said so.
- A teenager who holds the reserve always has a move that keeps it, can't lose it to a shift, and
  gets to bed by keeping it.
- Whoever's turn it is has a legal move, and the move that the page picks never throws away a win.
- The review blames a move if, and only if, it turned a winnable climb into a lost one. That move is
  always the teenager's, and the one that the page would have made was safe. A shift that turned a
  lost climb into a winnable one gets a different mark, "reopened".
- The review says "Every move kept the climb winnable", or "The climb was never winnable", exactly
  when that's true. Otherwise it picks the last move that changed who was ahead. That move was the
  loser's, and they can win by trying again from just before it.
- The figures for an overspent move are true. If it woke the house, they're its cost and what the
  meter held. Otherwise they're what it left and what was needed, if any meter would have done.
- Both of a marked move's lines are legal play from just before it to the end of the night. The
  first begins with that move, and every other move in either is the page's pick. Whoever made the
  marked move loses the first and wins the second.
- A move is an only move exactly when its side can force a win after it, and after no other legal
  move. A line blames just the overspent moves that come before the moment on show.

These are **proved** of the game in memory, whatever is done to it and in whatever order:

- A game keeps its night and its players, and every reserve is for that night's house.
- While the teenager waits for the hum, the reserve on show, the stair's and each shift's are enough
  to make the remaining waits and win against every legal reply, and any less isn't. At any other
  time they're the ordinary ones.
- Waiting or not, no shift takes away a reserve that was shown as held, and a move leaves the climb
  safe exactly when its own figure said so.
- The page's move keeps a win that the waiting gives it, and also one that it has without the
  waiting. So the review never marks it.
- Until the game ends, the moment on show is the latest. After that it's one of the game's moments,
  or of an open line's.
- A game can be given up exactly on the turn of a person who can't force a win, counting any waits
  that are to come. That adds no move, earns no star and leaves nothing to keep.
- Wait for the hum is offered exactly when it's a person's move as the teenager, and a later turn
  hums. It leaves just the game that pressing Wait each time would have, given the same shifts, and
  isn't help.
- The waiting ends at that hum, on the teenager's move. Going back to an earlier move, giving up or
  opening a game stops it sooner. Then no more waits are added, and only the button starts it again.
- A line is open only after the game has ended, and is about one of that game's marked moves.
  Opening it, stepping through it and closing it change nothing else, not even the selected moment.
- Playing on from a line keeps the real moves before the marked one, and adds the line's up to the
  moment on show. That counts as help.
- Only beating the page earns stars. A win is worth two, or one if that game had help: hints during
  play, a move taken back, or playing on after its end. Looking at the review doesn't change that.
  Hints that were seen in another role, another tab or before Start over don't count.
- There's something to keep exactly while a game is under way. Opening what was kept brings back the
  game's moves, and its position and meter at every moment. It has had help exactly if it had
  before, or Hints are showing.
- Even a damaged kept game opens as a legal climb of that night: either one that's under way and has
  just the kept moves, or a fresh one.
- Adding a win to the list of stars keeps the best result for that night and role, and changes no
  other. So a later win with help announces one star, and an earlier two are kept.

These are **only tested**:

- That the page shows the proved numbers in the right places. A second version of the rules, which
  shares no code, works out the prices, reserves, marks, chart, explanation and stars. The page is
  compared with that after each move of 32 games, on eight nights, and after each of 640 random
  steps, such as finishing a game, taking back, replaying, changing the role or night, or reloading.
  The solver is compared with it too, on generated houses and for up to 15 turns.
- That Give up and Show why appear just when they should, that a line's rows, ending and picture
  tell of the proved line, and that looking at one writes nothing to storage. The second version
  checks those in the same random steps, and in 144 more that are mostly about them. It also checks
  the review's sentences, including whether a wait missed the hum.
- That the page shows the proved figures on Wait for the hum and during the waiting, that it says
  when it's waiting, and that Take back, a reload and the rest do stop it. The second version checks
  those in the same random steps, and in 240 more that are mostly about the waiting.
- That the page makes the move that it picks, that nobody else can move for it, and that the review
  suggests its usual move.
- That a win gets saved, even with two tabs playing. The compiler checks that every move that could
  win goes through the function that saves it. If storage is full, the page says that it couldn't
  save.
- That each change to a game is stored under its own night and role and read back, that the right
  games are dropped, and that loading finds the one that was played in last. Two tabs are compared
  with the second version after each of 300 more random steps. Damaged games and a full storage are
  tried on a few examples.
- That Back and Forward show the kept game with its help, lose nothing that's kept, stop the waiting
  and make no move for a person. The scripts in `test/` try that in Chromium with its back/forward
  cache, on a few examples and after each of 150 random steps.
- That the six chosen nights can be won in either role, and that every number from 7 to 9999 finds
  a night. The tests try every one. That a number always gives the same night is tried on a few.
- That the picker shows every saved star, no overspent label hides another, no reserve covers a
  stair's name or is covered by a label, and a double click makes one move. The hall's frame and
  pointer are clear of every number and name.
- That the tools and the line about Hints fit a 1280×800 window, on four nights and in both roles.
  On a phone, that the timeline shows the whole hours and the picture stays in view through a line.
  That the teenager's four buttons are in view at 1280×800 and 390×780, and Give up at 390×780, with
  and without a touch screen, at a few moments of a few games. That the parent's six are in view at
  390×780 through four random games, and that on a touch screen their circles are 24 pixels apart or
  left out. How close the circles can come within the picture is proved.
- That Earlier and Later stay put at every moment of a replay or a line, in twelve random games and
  four sizes of window.
- The rest of what the page draws and says, and its controls, keys and addresses, on a few games.

One thing is **checked as it runs**, each time a made-up night is opened: that it can be won in
either role. The page draws houses until the proved solver accepts one, and would panic if six
weren't enough.

The sounds are played and muted in tests, but nobody has listened to them. No test guards how long a
move takes. Passing the whole game to a function that saves has made it several times slower.

## The code

In `site/src`, `rules/` is the game, with no vars or views, and `session.stet` holds the game that's
being played. `shelf.stet` stores the kept games, under keys such as `game/4/both`. `scene/` draws
the house, `panels/` the controls and dialogs, and `review/` the end of a night and its lines,
which `rules/line.stet` plays out. The second version of the rules is `rules/plain.tests`, and
`expected.tests` works out from it what the page should show. Keep both, and the rulebook, apart
from the code that they check. The page tests' browsers load a page again on Back, so the scripts in
`test/` drive a real Chromium, by node, for what the back/forward cache does.

The page uses Stet's look, icons, dialog, shortcuts and tooltips. It leaves out:

- widgets/tabs, since choosing a role opens another game and doesn't switch between panels. The two
  lines are panels, but tabs would take the arrow keys, which have to step through a line.
- extra/undo, since a climb keeps its own history, which the review's proofs are about.
- extra/data_table, since the review is a chart with a replay, and a line is a list of moments to
  step through in their one order, with nothing to sort or filter.
- widgets/toasts, since news of a move, or of a game that was picked up or couldn't be saved, has to
  stay in view for as long as it's true.
