# Reviews

## 2027-01-09, after packs (67b79a4)

**No bug found.**

### What was tried

All of it was on the built page, in Chromium.

- 1,500 generated ships, loose, in packs and in one piece, against a separate model that tries every
  load. The suggestions and 7,106 planned lifts agreed. So did the angle, total weight, GM and
  freeboard of each of the 1,080 suggested lifts, hoisted, swung out and landed.
- The ticket's suggestions and plans, and odd weights per pack: 0, 1.000, 1e3, 23 digits, all of the
  lot and a kilogram more. Also names with markup in them, and two lots of one name.
- Double clicks, a click while a field is half typed, and typing while a lift plays and a long plan
  is worked out. Undo, reloads, two tabs, the Back button, full storage and a worker that won't
  load.
- 150 lots, and 400 of the largest tanks in the smallest hull. Each took under half a second.
  Screens from 320 to 1,400 px wide.

### For the owner to decide

These are gaps that are already known, and could hurt a user. The worst are first.

1. **The plan overloads a boat without a word.** Island call, with 14,000 kg per pack of Cement and
   2,000 kg per boat, has seven lifts of 14,000 kg and says "The plan fills the order." The ticket
   asks for at least one pack, but nothing says that it's seven times what the boat takes.
2. **A suggestion may have nothing in reserve.** Take a 40 × 10 × 12 m hull of 300,000 kg at 3 m,
   with 2,000,000 kg at 0 m and 100,000 kg at 5 m on the centreline. Give her three half-full tanks
   of fresh water, 40 × 10 × 0.5 m, stacked from the keel, and a crane 5 m out and 8 m up. From the
   first lot within 20°, the page suggests 8,570 kg, at 13.1°. One kilogram more gives 23.3°. The
   reason does say that she'd lurch, but a real load is never known to the kilogram.
3. **A planned pumping can lean her past your angle, and its row doesn't say so.** In Island call,
   make both ballast tanks 40 × 4 × 0.1 m and 2.5 m off centre, port empty and starboard full, and
   put Rice at −1.83 m. Within 5°, the first row pumps 16,400 kg and shows 4.1° and 2.7°. A kilogram
   before the pump stops, she's shown at 6.5°. The rule allows 20° at the ends, and 45° in between.
4. **Undo doesn't always reach back to the last reload,** as README.md says it can. It keeps 200
   steps, so a lot that was removed 201 changes ago is gone. Merely choosing an exercise in a second
   tab empties it, and work that **Start over** replaced can't then be had back.
5. **Undo doesn't take back reversing the pump.** In a fresh Island call, set Pump from to Port
   ballast and Pump to to Starboard ballast, and press Undo. Both now say Port ballast, Undo is
   disabled, and the plan has gone from 11 lifts to none. The choice in between was a refused pair,
   which isn't a step.
6. **Nearly empty tanks cost far too much.** With the Slack tanks exercise's tanks 1% full, it
   suggests 4,096 kg, a third of the 12,329 kg that README.md says keeps to 5°. That's on the safe
   side, and the lesson admits to it.
7. **On a 320 px phone, a lot's figures can't be read.** Rice's weight, height and offset show as
   "180…", "1…" and "-…". At 360 px they fit.

These were tried too, and seem harmless. A lighter lift that can't be landed is warned against, and
the packs pass over it. A lot outside the hull is pointed out. A plan that stops says why. After
part of a pack is landed, the rest is counted afresh.

## 2027-01-09, a second look (37584c1)

**One bug, in the layout.** No figure was found wrong.

### The bug

**On a laptop, Send the boat ashore stays off the screen until you've scrolled past the whole plan.**

- **Input.** Use a window of 1,366 × 625 px inside, which is about what a browser leaves of a
  1,366 × 768 screen. In a fresh Island call, press **Set up the next lift** and play it. Then
  scroll down to send the boat ashore.
- **The right answer.** A little scrolling shows the button, and the total weight, draught, GM and
  freeboard under it. README.md says to set up, play, send the boat ashore and repeat, so every lift
  needs that button. At 1,366 × 600, a smaller window, 150 px of scrolling does show it.
- **What it did.** The plan scrolls, but the picture stays put, with **Play the lift** cut off by
  the window's edge and nothing below it in view. The button first shows 1,370 px down, by the
  plan's last row, when **Set up the next lift** is off the top. With 2,000 kg per boat, which is 80
  lifts, it's 7,440 px down, and you go back up for each lift. Tabbing to the button didn't bring it
  into view. The four figures can't be seen while you move a tank's slider, either.
- **Other sizes.** It's the same at 1,536 × 695. At 1,366 × 657 and 1,536 × 730, only the top of the
  button shows. It's fine at 1,440 × 790 and 1,920 × 950.

### What was tried

It was all on the released page, in Chromium, and on what the first review didn't cover.

- 1,855 generated ships, including ones that are awash, unstable, capsized or sunk, against a
  separate model that clips the hull and tanks as polygons. The angle or warning, verdict,
  freeboard, drawn lean and table of moments agreed at four stages. So did the lessons' GM and
  frozen lean, and points on both charts.
- 815 planned lifts, 71 with pumping, were set up and sent ashore. Each showed its row's angles, and
  left the rest of the plan as it was.
- 2,200 random clicks, keys and entries, with Undo among them. After every eighth, the words and
  controls matched those of a newly opened page.
- Decimal commas, other minus signs, and names with emoji or control characters, through a reload.
  Storage that's blocked or cut short. A table of 1,200 lots, and a plan of 100 lifts from 150 lots,
  which took under half a second.
- Short windows, the keyboard, touch, dark mode and reduced motion.

### For the owner to decide

The first review's seven still stand. These are new, and the worst are first.

1. **On a phone, scrolling can fill a tank.** In a fresh Island call at 390 × 844, swipe straight up
   from the right end of Drinking water's slider. The page scrolls, but the tank also goes from 55%
   to 100%, and that's saved. The suggestion rises from 13,390 kg to 16,102 kg, which is too much
   for the ship that was meant. Undo is off the screen. Chromium's plain slider does the same, but
   these span the column that you scroll by. The touch was emulated.
2. **Undo may not take back a pumping in one step after a refusal,** though README.md says "whatever
   has been refused since". In Island call, pump 5,000 kg. Set Pump to to Drinking water, have that
   refused, and set it back. Undo then chooses Drinking water again, and the pumping stays until a
   second Undo. It also stays after a refusal with "No tank" chosen. See the first review's item 5.
3. **Two uses of one slider are one step of Undo, even with a lift between them.** Slide Port ballast
   from 35% to 60%, step to Landed, and slide it to 8%. Undo gives 35%, and can't give 60%.
4. **Saved work that can't be read gives way to a fresh Island call without a word.** The browser
   keeps the old text, but the page doesn't say so. It took cutting the stored text short by hand,
   since nothing that was entered caused it.
5. **The lean chart can say "There's no lift to chart" beside a lift that has an angle.** In Island
   call, put Cement at −1 m and Rice at −4.5 m, make the reach 25 m, and lift 30,000 kg of Roofing.
   She's shown at 1.0° to port, with no chart. The page does rightly say not to lift it.
