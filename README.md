# Tying a Soft Rice Cake

A web page on which you tie a *bánh tét*, the long roll of sticky rice and mung bean that families
wrap for Tet. The roll bulges between its ties, and each one that you tighten loads those farther
off. Then you simmer it, slice it lengthwise, and hear what your grandmother thinks.

It's written in Stet, whose pages are experimental. It has been tried only in Chromium.

    stet run --watch                   # serves it at http://127.0.0.1:8080
    stet prove --thorough              # proves the rules
    stet test --thorough --scripts     # needs Node 22.15 or later, and Chromium
    slow/graphics_reset.sh             # a test that takes too long for that

## How to play

- **Tie.** Press on the roll and drag down. The pin above a tie shows its tension, which is snug from
  25 to 60 newtons. Past 100 it snaps. Drag a tie up to ease it, or to take it off. Each gap that
  would let water in is marked below the roll, with its length.
- **Squeeze** by pressing and holding, and **Roll** by dragging up and down. A squeeze leaves a dent,
  and rolling evens out dents and lumps. **Peek inside** shows the grains moving.
- **Move** a tie by dragging it along the roll. It keeps its loop, so it tightens on a fat place, and
  can snap there.
- **Simmer it.** The filling swells by 21%, which adds 30 to 40 newtons to each tie, and more in a
  crowd.
- **Slice it** by dragging the knife. There's a mark each for keeping the water out, losing no tie in
  the pot, leaving the bean center whole, and having even bulges.

It can also be played by keyboard, and the Keys button lists the keys. A key does nothing while its
button is disabled.

A reload loses the roll. Undo goes back 100 presses, including those that changed nothing, and a whole
pull or move is one step. There's no Redo.

### Orders

The first roll and New roll are free play, with unlimited string and no kept marks. The Orders button
lists Bà's five orders, at any stage, with the best marks so far for each.

| Order | Strings | What's different |
|-|-|-|
| Last year's string | 6 | A tie snaps past 75 newtons, on the table or in the pot. Snug is 25 to 35. |
| A split leaf | 8 | Water gets in where the roll goes more than 40 mm without a firm tie. |
| A brittle leaf | 6 | It can't be rolled, so Roll is disabled, and the advice is to squeeze it. |
| Tied in a hurry | 5 | All five come already tied and snug, at 100, 125, 150, 175 and 200 mm. |
| For the altar | 8 | Last year's string and a split leaf together. It's locked until the other four each have 4 of 4. |

Choosing an order replaces the roll as New roll does, in one step of Undo. Every order starts with the
lumps of the first New roll, and doesn't change which roll New roll gives next. Undo and Retie bring a
roll back with its order and its strings. If Roll is the tool when a brittle leaf comes back, Tie
becomes the tool.

## The rules

These hold in free play and in every order, and so do their proofs. Time passes in *ticks*, 240 to a
second. A tie's *loop* is its size when nothing stretches it.

**The portions of rice and bean stay the same in number.** It's proved that the roll always holds
900,000 portions of rice and 300,000 of bean, and that no part of it holds fewer than none.
Simmering makes the portions larger, and adds none.

**A tie slips only when the slope beneath it beats its grip.** It's proved that in each tick a tie
that the player isn't moving stays where it is unless the slope there is steeper than its grip. Then it
does move, and downhill, unless another tie touches it on that side. It's also proved that:

- The slope is that of the outline, from 3 mm on one side of the tie to 3 mm on the other, and the
  outline follows from the portions in each section and how far they've swollen.
- A slack tie holds a slope of 0.22 on the table, 0.15 in the pot and 0.09 while the roll is rolling.
  Each newton of tension adds 0.003.
- No press, drag or release moves a tie, except the one that the player moves with Move. No loop
  changes but the one that's being pulled, and none changes once the roll is in the pot.
- The roll leaves the pot as soon as it's cooked, and from then on nothing in it moves at all.

How far a tie slips in a tick is only tested.

**Two ties never trade places.** It's proved that the ties stay at least 5 mm apart, and that
slipping, pulling, moving, adding and removing all keep their order.

**No tie goes missing.** It's proved that a tie is lost when it passes 100 newtons (75 with last year's
string) or slides off an end, and that each loss is reported as a snap or a slide. The only other way
that a tie comes off is while it's in hand with Tie, and has at least 4 mm of slack. Only a press adds a
tie, and one that's added by keyboard is exactly at the place that was asked for. That a press does add
one, and that the page announces a loss, is only tested.

**In an order, the spare, tied and lost strings add up to the number given, and none is negative.** A
new tie takes a spare string, one that's taken off goes back, and one that snaps or slides off is lost.
With none spare, a press adds no tie, and the page says "No string left." That's no step of Undo.

It's proved that the three counts add up and that none is negative, that "tied" is the number of ties
on the roll, and that "lost" goes up by just the ties that a tick loses. It's also proved that a roll
keeps its order, and that a brittle leaf is never rolled. That the card and the table show those
counts, and where the hurried roll's ties come, is only tested.

**An order's best never goes down, and rises only by slicing a cake of that order.** The best marks are
kept in the browser, and its tabs share them. If what was kept can't be read, the page starts with no
marks. If nothing can be kept, it says so, and they last until it closes.

It's proved that a cake counts only once it's sliced, and only toward its own order, which keeps the
better of its old best and the new marks. When marks come from another tab, it's proved that the better
ones are kept too. It's also proved that For the altar is the only order that's ever locked, and just
while one of the other four is short of 4 of 4. That the page records each cake as it's sliced, saves
the marks and obeys the lock is only tested. It trusts any kept marks that it can read, even if they
were written by hand.

**The length of a drag decides its loop, and not its speed.** The player lets go by lifting the
pointer, pressing Enter or moving the marker. The loop then carries on at its usual speed to where the
hand left it, whether that tightens it, eases it or takes it off. Until then it's still in hand, and
can snap or slip, but the pointer no longer affects it. A tie that's dragged up and let go comes off if
it would still have 4 mm of slack once its groove has had a second to fill.

A jerk may still snap a tie, or make it slip, where a slow pull wouldn't, since the rice needs time to
give way. In the middle of the first roll, a drag snaps its tie from 88 mm if it takes 0.1 s, and from
93 mm if it takes 2 s.

A new press, choosing a tool or an order, Simmer it, Undo, New roll, a canceled pointer or losing the
focus stops a pull where it is, held or finishing. A held tie that has already been eased right off then
comes off.

It's proved that the final loop, or taking the tie off, is decided from just the press and the place on
the table where the hand let go. A pull that's then left alone can end only that way, or with its tie
lost. That the loop suits the length of the drag, that it does get there, and which controls let go and
which stop, is only tested.

**From a press until its gesture is over, the table keeps its place and size,** in any window, unless
the player scrolls or resizes it. That goes for the knife too, until it's let go. This is only tested,
in a few windows of each layout.

**When simmering begins, the pins and the whole table come into view,** or as much of them as fits. If
they're in view already, nothing scrolls. The player can then scroll away. This is only tested.

**A tie that's being moved follows the hand sideways, at 40 mm a second.** With Move, a press within 7
mm of a tie takes hold of it. A press elsewhere takes hold of nothing, and is no step of Undo. The tie
goes as far as the hand has gone since the press, but stops at an end of the roll, or 5 mm from another
tie, which it doesn't push. Dragging up or down does nothing. By keyboard, Down takes hold, Left and
Right move the marker and the hand together, Enter lets go, and Up does nothing.

Once it's let go, it carries on until it gets to where the hand left it, or meets an end or another tie.
Whatever stops a pull where it is stops a move too. The tie doesn't slip until the move is over, and no
other tie goes anywhere unless the slope beneath it beats its grip.

It's proved that only a press with Move begins a move, and that the press itself sends the tie nowhere.
In each tick the tie then goes 0.167 mm toward where the hand wants it, whatever the slope, or less if
it gets there or meets an end or another tie. That place moves with the hand, and is fixed once the hand
lets go. A move that's left alone ends just when its tie is lost, or has been let go and gets no
farther. Which tie a press takes hold of, which controls let go and which stop, and the steps of Undo
are only tested.

**Moving a tie changes no loop, and costs no string unless the tie is lost.** However slack it gets, it
doesn't come off in the hand. It's proved that during a move no loop changes, and that a string is lost
only if its tie snaps or slides off. That needn't be the tie in hand: a move shifts the load, and can
snap another tie.

**A tightened tie loads the others, except those that are close to it.** On a roll at rest, a pull of
10 newtons or more adds tension to each taut tie that's 35 mm or more away, as long as no tie slips or
comes off. Ties in one groove share a load: one within 10 mm loses tension, and from there to 35 mm it
can go either way. A slack tie feels nothing until the roll reaches it. This is only tested, on
randomly drawn rolls.

**Water gets in where the roll goes more than 60 mm without a firm tie,** or 40 with a split leaf. It's
proved that the gaps are measured, in whole millimeters, between the ends and the places where the ties
ended up, and that a tie counts just if it came through the pot and had 25 newtons going in. It's also
proved that the kitchen remembers the roll as it went in. That the verdict is given that roll and the
cooked one is only tested, and so are the marks for the ties and the bean center, and the gaps that are
marked below the roll. The roll doesn't settle before the pot, so a tie is firm by what its pin shows
when Simmer it is pressed.

**A cake earns Even bulges just when its bulges differ by 5 mm or less.** The bulges are the thickest
place in each quarter of the roll, and the thickest place between each two neighboring ties that are
more than 10 mm apart. Closer ties count as one groove. The bulges differ by the thickest less the
thinnest, rounded down to whole millimeters. The checklist measures the raw roll in the same way, and
aims for 3.

It's proved that the verdict's figure and its mark follow this rule, with the roll measured at the
middle of each 3 mm section, and the ties where they ended up. The checklist's aim, and that the page
shows the figures, are only tested.

**Bà says that rice needs room to swell just when a tie snapped in the pot.** If ties were lost there
and none snapped, she says that one slid off, and to pull it tighter or tie it farther from the end.
Either comes before her other remarks. Ties that were lost on the table, or in an earlier simmering,
don't count. It's proved that the verdict knows of just the snaps that were reported since the roll
went into the pot, and that she chooses between those two remarks by this rule. That the page shows
her remark is only tested.

**The checklist is advice, and promises no marks.** A roll that meets all three checks can still lose
some, or even all four.

**A roll is smooth if no lump or dent stands more than half a millimeter from a perfect roll's
radius,** whatever the ties do to its outline. Bà goes by the roll as it went in. If a smooth roll is
uneven or pinched, its ties get the blame. It's proved that smoothness is judged by this rule, and that
neither the third check's title nor Bà's remark has the word "roll" when the roll is smooth or its leaf
is brittle. The rest of their words, and that the page shows them, are only tested.

**If the browser loses its graphics, the whole picture comes back with them,** at any stage. This is
only tested, by restarting Chromium's graphics process. test/graphics_reset.mjs does that on the table
and in the pot, and slow/graphics_reset.sh goes on to the cooked cake and the sliced one.

### Where the proofs stop

The proofs count in ticks and in places on the table. That the page runs 240 ticks a second, and that
the pointer and the keys put the hand in the right place, is only tested.

The rules about ties are proved of `Kitchen`'s methods, which are what the page calls, and the compiler
checks that nothing else on the page adds, pulls or removes a tie, apart from `Pull.ending`, which tries
a loop on a copy of the roll. But Undo, Retie, New roll and choosing an order replace the whole roll, so
a tie may then be back where it was earlier. The compiler checks that only they and the first screen
call `Kitchen.new`. It wouldn't stop code that's added later from replacing the roll or the best marks
in some other way. That Undo and Retie bring back the right roll, and that the page keeps the result of
each tick, is only tested.

The proofs are about calls that return. It isn't proved that a tick never panics, and sums and
indexes that the compiler can't prove safe are checked as the page runs.

The rest is only tested: that rice leaves tight places, how quickly the roll swells, the controls,
and that the canvas and the figures show the roll as it is. The sounds are run by the tests, but
nothing checks how they sound. The forces were chosen to feel right, and weren't measured on a real
cake.

## The code

All of it is in site/src, apart from the scripts in test/ and slow/.

| Where | What |
|-|-|
| rules/filling, ties, parcel | The proved rules, in whole numbers. The roll is 100 sections of 3 mm |
| rules/orders | What each order changes |
| rules/laws | The words that the claims about ties use, with their own copy of each number |
| rules/outline, packing, flow | The roll's shape, and the pressures that propose where the portions go |
| rules/verdict | The four marks |
| kitchen, knife, scene | Gestures and stages, which know nothing of the page |
| bests | The best marks, and what they unlock. Their saved layout is recorded in saved/ |
| session, marks, keyboard, sounds | The page's state, storage and input |
| app, worktop, gauges, toolbar, panel, judgment, order_list | The views |
| layout | What keeps the table still and in sight |
| paint/ | The canvas |

The page uses Stet's look, icons, toasts, dialog, shortcuts, storage and undo. It leaves out
extra/gestures, which is for panning and zooming. That holds back a press until it knows that it isn't a
tap, and here a squeeze has to begin as the finger lands. It also leaves out extra/data_table, since the
orders are a list of five buttons, with nothing to sort, filter or compare by column.
