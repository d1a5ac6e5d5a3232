# Reviews

## 2027-01-09, at c5c2f86

I played the built page in Chromium by mouse, touch and keyboard, in windows from 320 to 1920 pixels
wide. That covered Move, four of the orders, 26 ties on one roll, 103 presses and then Undo, double
clicks, marks earned in a second tab, and spoiled marks. In 600 random steps on the page, the portions,
the ties' spacing and the count of strings always held. I also ran 900 random sessions on the kitchen
alone, looking for a panic, a roll that never rests, or a pull that doesn't load the far ties, and
found none. I didn't play For the altar, listen to the sounds, or try another browser.

"Tie" means by keyboard: press Down that many times at the place, wait two seconds, and let go.

### Bugs

**1. In some windows the table jumps during a pull, and a slow drag leaves a looser tie than a quick one.**

- Input: open the page in a window of 910 by 768. On the first roll, press at 150 mm, drag straight
  down 66 pixels (45 mm) and let go. Do it in 0.1 s, and on a fresh page in 2 s, moving 30 times a
  second.
- Right: the pins read 37, 43 and 36 both times, as they do at 1280 by 800. README.md says "The length
  of a drag decides its loop, and not its speed."
- Seen: the quick drag gives 43, and the slow one 35. During the slow one the whole table jumps 9
  pixels down or up, eleven times. A drag of 51 pixels (35 mm) gives a snug 31 if it's quick, and a
  loose 24 if it's slow, which leaves a gap of 150 mm unsealed.
- Where: on the first roll, at widths from 910 to 914 pixels. With A split leaf, the table also jumps
  at 900. Other fonts may give other widths. I didn't see it with a touch screen.

**2. When a loose tie slides off in the pot, Bà says that it was too tight.**

- Input: press New roll, and roll it for twenty full strokes. Tie 70, 125, 185 and 245 mm with six
  presses each, and 20 mm with three. That pin reads 12, which is loose. Simmer it and slice it.
- Right: advice that fits a tie that slid off. The cure is to pull it tighter: after Retie and two more
  presses on that tie, the cake gets 4 of 4.
- Seen: the page says "A tie slid off the end.", and nothing snaps. The cake gets 2 of 4, and Bà says
  "You lost a tie in the pot. Rice needs room to swell, child.", which tells the player to loosen it.

### For the owner to decide

- **Moving one tie can cost another's string.** The ticket says that a move "costs no string unless the
  tie is lost", but the claim lets any tie be lost. Choose Last year's string, and tie 150 mm with nine
  presses and then 140 mm with eleven. The pins read 67 at 140 mm and 17 at 145 mm. Move the second to
  175 mm. It gets there, the one at 140 mm snaps, and the card reads "Strings: 4 spare, 1 tied, 1 lost".
- **Clicking Peek inside or Sound cuts a move short.** On the first roll, drag the tie at 75 mm to
  175 mm, let go, and click either half a second later. The tie stops near 95 mm. After pressing P, or
  tapping Peek inside on a phone, it goes on to 175 mm. README.md does say that losing the focus stops it.
- **After a long move, the tie isn't under the pointer.** On a smooth roll, press on a tie at 50 mm and
  drag 200 mm to the right. It gets to 250 mm, but is drawn about 9 mm past the pointer, so a second
  press on that spot takes hold of nothing.
- **A roll that meets all three checks can get 0 of 4.** README.md now says so.
  Choose A split leaf, roll it for twenty strokes, and tie 35, 75, 105, 130, 165, 205, 240 and
  265 mm, with seven presses at 35 and 165 mm and eight at the rest. The tie at 75 mm reads 60, which is
  snug, and snaps in the pot.
- **One Undo too many loses a roll for good,** as a reload does. Press New roll, add two ties, and
  Undo three times. The first roll is back, and there's no Redo. README.md says so.

## 2027-01-09, a second review, at cc09ee9

I looked where the review above didn't, in the built page in Chromium. These all worked:

- Earning 4 of 4 on all five orders in one visit, For the altar included, and then reloading.
- Marks with storage refused, and in a tab that came back by Back after another tab had earned some.
- Keys with nothing in focus, in capitals, and while a dialog is open.
- 48 ties on one roll, squeezed for a minute, simmered and sliced. The portions held, and nothing panicked.
- Forced colors, a 24-pixel default font, and the list of orders in a window of 568 by 320.
- The sounds' pitches, and muting. I logged the tones, and didn't hear them.

I also ran about 150 layouts, moves and drags on the kitchen alone, and compared the marks with the
cakes' shapes. I didn't try another browser, a real phone or a screen reader.

"Tie" is as above, with six presses unless a count is given. "A smooth roll" is the first New roll,
rolled for twenty full strokes.

### Bugs

**1. A cake with a deep waist earns Even bulges, and a more even one doesn't.**

- Input: tie a smooth roll at 60, 120, 135, 150, 165, 180 and 240 mm. Simmer it and slice it.
- Right: it misses Even bulges, whose limit is 3 mm. Measured on the canvas, its bulges are 92, 92, 78,
  78, 78, 78, 92 and 92 mm thick, so they differ by 14. The waist is 60 mm long, and plain to see.
- Seen: "Bulges differ by 1 mm (limit 3)", 4 of 4, and "This one goes on the altar." Before the pot,
  "Even out the ties" is met, with "Bulges differ by 0 mm".
- Compare seven ties spaced alike, every 30 mm from 60 to 240. Those bulges are 87 to 93 mm thick, and
  that cake gets 3 of 4 and "The ties are uneven. Space them alike, and pull them alike."

**2. If the browser's graphics are reset, the roll and the table vanish.** This one is rare.

- Input: in Chromium with an accelerated canvas, open the page and leave it for 15 seconds. Then
  restart the graphics process, as a driver's reset does. I sent DevTools' `Browser.crashGpuProcess`.
- Right: the picture comes back, since the browser restores both canvases and tells the page so.
- Seen: eight seconds later, the pins and the gaps' marks hang over an empty space, under "Press on the
  roll and pull down". The roll comes back once it's changed. The table doesn't, even after New roll,
  and a reload would lose the roll.

### For the owner to decide

- **Taking a tie off slowly can cost its string.** Choose A split leaf, roll it for twenty strokes, tie
  20 mm, and drag that tie up 90 mm. In 0.1 s it comes off, and the card reads "8 spare, 0 tied, 0 lost".
  In 2 s it slides off the end while it's in hand: "7 spare, 0 tied, 1 lost". README.md allows a tie in
  hand to slip, but warns only that a jerk is worse than a slow pull.
- **Move can't part a tight tie from a loose one beside it.** On a smooth roll, tie 140 mm with seven
  presses and 150 mm with twelve, which draws the first to 145 mm. Move the second to 200 mm. The first
  rides along in its groove, to 195 mm. That obeys the rule about slopes, but it looks as if Move took both.
- **On a small phone, the pot is out of sight when it starts.** At 360 by 640, choose Tied in a hurry,
  scroll just far enough to see Simmer it, and tap it. The whole table is above the window, and stays
  there while the card says "Watch the pot". At 390 by 664, only its bottom 41 pixels show.
- **A toast can cover the button that it calls for.** At 390 by 800, tie 150 mm on the first roll with
  thirteen presses, and simmer it. "A tie snapped." lies over Take it out and retie for its three
  seconds, and a tap there doesn't reach the button.
