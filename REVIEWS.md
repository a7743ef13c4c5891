# Reviews

## 2027-01-09, after packs (67b79a4)

**No bug found.**

### What was tried

All of it was on the built page, in Chromium.

- 1,500 generated ships, loose, in packs and in one piece, against a separate model that tries every
  load. The suggestions and 7,106 planned lifts agreed. So did the angle, total weight, GM and
  freeboard of each of the 1,080 suggested lifts, hoisted, swung out and landed.
- The ticket's suggestions and plans, and odd weights per pack: 0, 1.000, 1e3, 23 digits, all of the
  lot and a kilogram more. Also names with markup in them, and two lots of one name.
- Double clicks, a click while a field is half typed, and typing while a lift plays and a long plan
  is worked out. Undo, reloads, two tabs, the Back button, full storage and a worker that won't
  load.
- 150 lots, and 400 of the largest tanks in the smallest hull. Each took under half a second.
  Screens from 320 to 1,400 px wide.

### For the owner to decide

These are gaps that are already known, and could hurt a user. The worst are first.

1. **The plan overloads a boat without a word.** Island call, with 14,000 kg per pack of Cement and
   2,000 kg per boat, has seven lifts of 14,000 kg and says "The plan fills the order." The ticket
   asks for at least one pack, but nothing says that it's seven times what the boat takes.
2. **A suggestion may have nothing in reserve.** Take a 40 × 10 × 12 m hull of 300,000 kg at 3 m,
   with 2,000,000 kg at 0 m and 100,000 kg at 5 m on the centreline. Give her three half-full tanks
   of fresh water, 40 × 10 × 0.5 m, stacked from the keel, and a crane 5 m out and 8 m up. From the
   first lot within 20°, the page suggests 8,570 kg, at 13.1°. One kilogram more gives 23.3°. The
   reason does say that she'd lurch, but a real load is never known to the kilogram.
3. **A planned pumping can lean her past your angle, and its row doesn't say so.** In Island call,
   make both ballast tanks 40 × 4 × 0.1 m and 2.5 m off centre, port empty and starboard full, and
   put Rice at −1.83 m. Within 5°, the first row pumps 16,400 kg and shows 4.1° and 2.7°. A kilogram
   before the pump stops, she's shown at 6.5°. The rule allows 20° at the ends, and 45° in between.
4. **Undo doesn't always reach back to the last reload,** as README.md says it can. It keeps 200
   steps, so a lot that was removed 201 changes ago is gone. Merely choosing an exercise in a second
   tab empties it, and work that **Start over** replaced can't then be had back.
5. **Undo doesn't take back reversing the pump.** In a fresh Island call, set Pump from to Port
   ballast and Pump to to Starboard ballast, and press Undo. Both now say Port ballast, Undo is
   disabled, and the plan has gone from 11 lifts to none. The choice in between was a refused pair,
   which isn't a step.
6. **Nearly empty tanks cost far too much.** With the Slack tanks exercise's tanks 1% full, it
   suggests 4,096 kg, a third of the 12,329 kg that README.md says keeps to 5°. That's on the safe
   side, and the lesson admits to it.
7. **On a 320 px phone, a lot's figures can't be read.** Rice's weight, height and offset show as
   "180…", "1…" and "-…". At 360 px they fit.

These were tried too, and seem harmless. A lighter lift that can't be landed is warned against, and
the packs pass over it. A lot outside the hull is pointed out. A plan that stops says why. After
part of a pack is landed, the rest is counted afresh.
