# Tying a Soft Rice Cake

This is a web page on which you tie a *bánh tét*, the long roll of sticky rice and mung bean that
families wrap for Tet. The roll bulges between its ties, and each one that you tighten loads those
farther off. Then you simmer it, slice it lengthwise, and hear what Bà, your grandmother, thinks.

To start it, run this from the project's top, and open http://127.0.0.1:8080.

    stet run --watch

It needs Stet, whose pages are experimental, and Node 22.15 or later. It has been tried only in
Chromium.

## Your first cake

1. Press **New roll** once. You get a bare, lumpy roll.
2. Choose **Roll**. Press on the roll, drag well down and well up for twenty strokes, and let go. The
   card's third check now says "Even out the ties", since the lumps are gone.
3. Press T to choose **Tie**. Press Left until the marker on the roll reads 50 mm. Press Down six
   times, wait two seconds, and press Enter.
4. Press Right to go on to 100, 150, 200 and 250 mm, and tie each in the same way. The pins above the
   ties show their tension, and read **37, 36, 36, 33 and 31** newtons. The card says "5 of 5 snug".
5. Press **Simmer it**, and wait twelve seconds. The pins rise to **71, 70, 72, 67 and 65**.
6. Press **Slice it for me**. Bà gives it **4 of 4**, and says "This one goes on the altar. Happy new
   year!"

| Her mark | What the card says |
|-|-|
| Water kept out | Longest unsealed gap: 50 mm (limit 60) |
| Ties held | 5 of 5 came through the pot |
| Bean center whole | Pinched to 64% (needs 55%) |
| Even bulges | Bulges differ by 1 mm (limit 5) |

No two hands roll alike, so your figures may be off by one. site/src/readme.tests plays these steps.

## The controls

- **Tie** by pressing on the roll and dragging down. A tie is snug from 25 to 60 newtons. Drag it up to
  ease it or take it off, or use **Move** to drag it along the roll.
- **Squeeze** by pressing and holding, which leaves a dent. **Roll** evens out dents and lumps, and
  **Peek inside** shows the grains moving.
- **Simmer it** swells the filling by 21%, which adds 30 to 40 newtons to each tie, and more in a crowd.
  You can then slice the cake by dragging the knife.
- **Undo** goes back 100 presses, even those that changed nothing, and a whole pull or move is one step.
  There's no Redo, and a reload loses the roll.
- **Keys** lists the keys. A key does nothing while its button is disabled.
- **Orders** lists Bà's five orders, at any stage, with the best marks for each.

## What is proved, and what is only tested

A proof covers every possible play, and a test covers just those that it tries. The numbers refer to
the rules below.

    stet prove --thorough
    stet test --thorough --scripts     # needs Chromium, and takes about ten minutes
    slow/graphics_reset.sh             # a test that takes too long for that

**These are proved,** in free play and in every order.

- The portions stay the same, ties slip just when the slope says, and they keep their order (1 to 3).
- Ties come and go only as rule 4 says, each loss is told as a snap or a slide, and the strings add up.
- The press and the place of letting go decide a pull's final loop. Left alone, the pull ends only that
  way, or with its tie lost (5, 7).
- Only a press with Move begins a move. Its tie follows the hand and keeps its loop, and left alone, the
  move ends just when it should (6, 7).
- Gaps, bulges and smoothness are measured by their rules, raw or cooked, and the marks for water and
  bulges follow from them. The kitchen remembers the roll as it went in (9 to 11).
- Bà tells a snap in the pot from a slide, and neither she nor the checklist says to roll a smooth roll
  or a brittle leaf (11).
- A roll keeps its order, a brittle leaf is never rolled, and the bests and the lock are worked out
  rightly (13, 14).

**Everything else is only tested.** That includes these.

- The page runs 240 ticks a second, keeps each result, and puts the hand where the pointer or the keys
  say. The canvas, the figures and the notices show things as they are.
- A press does add a tie or takes the right one, and a loop suits its drag and gets there. The right
  controls let go or stop, and Undo and Retie bring back the right roll.
- Rice leaves tight places, swelling and slipping go at the right speed, and one tie loads another (8).
- The verdict is given the right two rolls. Its other two marks, the checklist's aim, the rest of Bà's
  words and the hurried roll's ties are right.
- The page records each cake, saves the bests and obeys the lock.
- Rule 15 holds in a few windows of each layout, and rule 16 when Chromium's graphics are restarted.

Nothing checks how the sounds sound. The forces were chosen to feel right, and weren't measured on a
real cake.

**The proofs have limits.** It isn't proved that a tick never panics, and a sum or an index that isn't
proved safe is checked as the page runs. The proofs about ties cover `Kitchen`'s methods, and the
compiler checks that nothing else adds, pulls or removes one, apart from `Pull.ending` on a copy. But
Undo, Retie, New roll and an order replace the whole roll, so a tie may then be back where it was. The
compiler checks that only they and the first screen call `Kitchen.new`, though later code could replace
the roll or the bests in another way.

## The rules

The first three are SPEC.md's. Time passes in *ticks*, 240 to a second. A tie's *loop* is its size when
nothing stretches it, and a tie is *in hand* from a press until its pull or move is over.

1. **The portions of rice and bean stay the same in number.** The roll always holds 900,000 of rice and
   300,000 of bean, and no part of it holds fewer than none. Simmering makes them larger, and adds none.

2. **A tie slips only when the slope beneath it beats its grip.** Then it does slip, and downhill, unless
   another tie touches it on that side or the player is moving it. The slope is that of the outline, from
   3 mm on one side to 3 mm on the other, and the outline follows from the portions and their swelling.
   A slack tie holds a slope of 0.22 on the table, 0.15 in the pot and 0.09 while the roll is rolling,
   and each newton adds 0.003. The hand shifts a tie only with Move, and changes only the loop that it's
   pulling. No loop changes in the pot. The roll leaves the pot as soon as it's cooked, and from then on
   nothing in it moves.

3. **Two ties never trade places,** and they stay at least 5 mm apart.

4. **No tie or string goes missing.** Only a press adds a tie, and by keyboard it's exactly at the
   marker. A tie is lost when it passes 100 newtons (75 with last year's string) or slides off an end,
   and the page says which. Otherwise it comes off only in hand with Tie, with at least 4 mm of slack.

   In an order, the spare, tied and lost strings add up to the number given, and none is negative. A new
   tie takes a spare string, and one that's taken off goes back. With none spare, a press adds no tie
   and is no step of Undo, and the page says "No string left."

5. **The length of a drag decides its loop, and not its speed.** A tie that's dragged up and let go comes
   off if it would still have 4 mm of slack once its groove has had a second to fill. A jerk may still
   snap a tie, or make it slip, where a slow pull wouldn't, since the rice needs time to give way. In the
   middle of the first roll, a drag snaps its tie from 88 mm in 0.1 s, and from 93 mm in 2 s.

6. **A moved tie follows the hand sideways at 40 mm a second, and keeps its loop.** With Move, a press
   within 7 mm of a tie takes hold of it, and a press elsewhere is no step of Undo. The tie goes as far
   as the hand has since the press, whatever the slope. It stops at an end, or 5 mm from another tie,
   which it doesn't push. Dragging up or down does nothing. By keyboard, Down takes hold, Left and Right
   move the marker and the hand together, Enter lets go, and Up does nothing.

   The tie doesn't slip or come off in the hand, however slack it gets, and a move costs no string
   unless a tie is lost. But it tightens on a fat place and shifts the load, so it can snap, and so can
   another.

7. **Letting go finishes a pull or a move, and stopping cuts it short.** The player lets go by lifting the
   pointer or pressing Enter, or in a pull, by moving the marker. The tie then carries on at its usual
   speed to where the hand left it, and the pointer no longer affects it. A pull that's finishing can
   tighten, ease or take off its tie, which can still snap or slip. A move also ends when its tie meets
   an end or another tie.

   A new press, choosing a tool or an order, Simmer it, Undo, New roll, a canceled pointer or losing the
   focus stops either one where it is, held or finishing. A pulled tie that has already been eased right
   off then comes off.

8. **A tightened tie loads the others, except those close to it.** On a roll at rest, a pull of 10
   newtons or more adds tension to each taut tie that's 35 mm or more away, as long as none slips or
   comes off. A tie within 10 mm shares the groove and loses tension, and between those it can go either
   way. A slack tie feels nothing until the roll reaches it.

9. **Water gets in where the roll goes more than 60 mm without a firm tie,** or 40 with a split leaf. The
   gaps are measured in whole millimeters, between the ends and the places where the firm ties ended up.
   A tie is firm if it comes through the pot, and its pin showed at least 25 when Simmer it was pressed,
   since the roll doesn't settle first. Until then, each gap that would leak is marked below the roll,
   with its length.

10. **A cake earns Even bulges just when its bulges differ by 5 mm or less.** The bulges are the thickest
    place in each quarter of the roll, and between each two neighboring ties that end up more than 10 mm
    apart. Closer ties count as one groove. The roll is measured at the middle of each 3 mm section, and
    the thickest bulge less the thinnest is rounded down to whole millimeters. The other marks are for
    keeping the water out, losing no tie in the pot, and leaving the bean center whole.

11. **Bà blames the right thing.** She says that rice needs room to swell just when a tie snapped in the
    pot. If ties were lost there and none snapped, she says that one slid off, and to pull it tighter or
    tie it farther from the end. Either comes before her other remarks, and ties lost on the table or in
    an earlier simmering don't count.

    A roll is smooth if no lump or dent stands more than half a millimeter from a perfect roll's radius,
    whatever the ties do to its outline. If it went in smooth, its ties get the blame for unevenness or
    a pinch. Neither Bà nor the third check says "roll" of a smooth roll or a brittle leaf.

12. **The checklist is advice, and promises no marks.** It measures the raw roll's bulges as Bà does, and
    aims for 3 mm. A roll that meets all three checks can still lose some marks, or even all four.

13. **An order limits the string, and sets its own terms.** The first roll and New roll are free
    play, with unlimited string and no kept marks.

    | Order | Strings | What's different |
    |-|-|-|
    | Last year's string | 6 | A tie snaps past 75 newtons, on the table or in the pot. Snug is 25 to 35. |
    | A split leaf | 8 | Water gets in where the roll goes more than 40 mm without a firm tie. |
    | A brittle leaf | 6 | It can't be rolled, so Roll is disabled, and the advice is to squeeze it. |
    | Tied in a hurry | 5 | All five come already tied and snug, at 100, 125, 150, 175 and 200 mm. |
    | For the altar | 8 | It has last year's string and a split leaf, and is locked until the other four each have 4 of 4. |

    Choosing an order replaces the roll as New roll does, in one step of Undo. Every order has the lumps
    of the first New roll, and doesn't change which roll New roll gives next. Undo and Retie bring a roll
    back with its order and its strings. If Roll is the tool when a brittle leaf comes back, Tie becomes
    the tool.

14. **An order's best never goes down, and rises only by slicing a cake of that order.** The bests are
    kept in the browser, whose tabs share them and keep the better of each. The page trusts any that it
    can read, even if they were written by hand, and otherwise starts with none. If nothing can be kept,
    it says so, and they last until it closes.

15. **The table keeps still, and the pot is in sight.** From a press until its gesture is over, or the
    knife is let go, the table keeps its place and size in any window, unless the player scrolls or
    resizes it. When simmering begins, the pins and the whole table come into view, or as much as fits.
    Nothing scrolls if they're in view already, and the player can then scroll away.

16. **If the browser loses its graphics, the whole picture comes back with them,** at any stage.

## The code

All of it is in site/src, apart from the scripts that reset the graphics, in test/ and slow/.

| Where | What |
|-|-|
| rules/filling, ties, parcel | The proved rules, in whole numbers. The roll is 100 sections of 3 mm |
| rules/outline, packing, flow | The roll's shape, and the pressures that propose where the portions go |
| rules/orders | Every number that an order changes |
| rules/gaps, bulges | What's measured on a roll, raw or cooked |
| rules/checklist, verdict | The three checks before the pot, and the four marks after it |
| kitchen, knife | The stages, the tick, and the claims on `Kitchen` |
| gestures, pull, scene | What the hand does, a pull's arithmetic, and where things are on the table |
| rules/laws, kitchen_laws | The words that the claims use |
| starting_rolls | The first roll, a new one, and each order's |
| bests, kept_bests | The best marks, and their storage, whose layout is recorded in saved/ |
| session, keyboard, sounds | The page's state, its keys and its sounds |
| app, worktop, gauges, toolbar, panel, judgment, order_list | The views |
| layout | All that keeps the table still and in sight |
| paint/ | The canvas |
| helpers.tests, rules/helpers.tests | What the page's tests share, and what the rules' tests share |

The spec functions, such as `bare_grip`, `is_bulge` and those in the two files of laws, have their own
copy of each number. So does `Kitchen.checked_tick` in the tests. Keep them apart from the code that
they check, so that one slip can't change both.

The page uses Stet's look, icons, toasts, dialog, shortcuts, storage and undo. It leaves out
extra/gestures, which holds back a press until it knows that it isn't a tap, since a squeeze has to
begin as the finger lands. It also leaves out extra/data_table, since the orders are five buttons, with
nothing to sort, filter or compare by column.
