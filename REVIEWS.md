# Reviews

## 2027-01-09, at ea33e87

Lengths on the stage are in meters, and a place is a center's distance from the left and then from the front. Each plan starts from an empty stage of 10 by 6, on landscape A3 with a gap of 5 mm.

### What I tried

I drove the built page in Chromium on Linux, by mouse, keys and touch. I tried odd numbers and titles, a field left half typed, Undo and Redo, two tabs, New and "Bring back", damaged files, full storage, dragging on the smallest and largest stages, and eight plans of 80 pieces, whose slowest edit took about 1 s. Outside the browser, I tried odd characters in braille, and ran the project's audit of a PDF's ink on 7,000 more generated sets, 1,000 of them after changes of kind. It found no reversed order, unlisted crowding, wrong key or panic. I printed nothing, and tried no other browser.

### Bugs

**1. Choosing a kind by keyboard loses a typed depth and drops things off their base, and one Undo doesn't bring them back.**

- Input: Add a cabinet, and make it 2.2 by 1. Add a prop, name it "Letter", and stand it on the cabinet. Select the cabinet, put the focus on "Kind" without opening it, and type `sofa`.
- Right: a sofa of 2.2 by 1, with the row "Sofa, with Letter on it", which is what choosing Sofa in one go gives. README.md has a change of kind keep the size, keep a thing on its base if it still can, and be one step for Undo.
- Seen: the sofa is 2.2 by **0.85**, and Letter is **on the floor**. Nothing says that the depth changed. One Undo gives a **stage edge** of length 2.2, and not the cabinet. Typing `chair` gives a depth of 0.45, and `round` keeps the depth but drops Letter.
- "Stands on" does the like. Add a chair at 2, 2, a table of 2.2 by 1 at 5, 3, and have a lamp on the floor at 5.8, 3.3, which is within the table. Press Down twice on its "Stands on", to reach Table. It should stay where it is, but it ends at 5, 3.

**2. When the browser's storage is full, New erases the plan, and says that it can be brought back.** This needs something else at the same site to have filled the storage, so it will be rare.

- Input: Have a plan with one table. Fill the rest of the site's localStorage with other keys. Choose New and "Empty stage", and reload.
- Right: the plan is still open or is in the New menu, as README.md says, or else the page says that it's about to be lost.
- Seen: the page says "Undo or the New menu brings back the plan that you had", and "Your changes couldn't be saved on this device". Yet the empty stage was saved over the plan. After the reload, the plan is neither in the menu nor anywhere in the storage.

### For the owner to decide

README.md allows each of these, but each could hurt a user.

- **Should a door's label have to be nearest to the door's own ink?** Put a wall 8 long at 5, 3, a door 1.6 wide at 5, 3, and a chair at 5, 3.75. The door's label is 6.9 mm from the chair, and 23 mm from any ink of the door, with no leader. A finger finds a chair with two labels. The page says "Everything has room".
- **Should a thing that leaves one base go on another that it's still within?** Put a table at 5, 3, a chair tucked under it at 5.2, 2.55, and a prop "Teapot" on the table at 5.3, 2.8. Select the teapot, and press Down and then Up. It's back in the same place and looks the same, but it's now on the floor. The table is drawn 14.3 mm back to clear it, its row loses "(on Table)", and the page says "Everything has room".
- **Should a knot of furniture in one corner stop all spreading?** Put a table at 1.5, 5 and a chair at 2.45, 5, which move 2.1 mm each and then have room. Far from them, put a rug of 3 by 1.5 at 7.5, 1.5, a sofa at 6.95, 2.15, lamps at 8.45, 1.6 and 7.9, 1.15, and a table at 7.6, 0.95. Now nothing at all is moved, and "Table and Chair are only 0.9 mm apart" is listed with no reason. Removing any one of the far five parts them again. That pair was left crowded in 28 of 6,000 such sets.

## 2027-01-09, a second look, at c324a01

Places and the starting plan are as above. The program hasn't changed since that review, so its two bugs are still open.

### What I tried

I looked at whole drawings as a reader would meet them: rooms, stairs, and over 14,000 generated sets with chairs at a slanted table. In Chromium, I opened the PDF in its viewer, printed a key of 80 rows to a file, and tried dark mode, forced colors, a narrow phone, decimal commas, fractions in names, and switching among several plans. In 24 runs of 45 random edits, Undo and Redo gave back every plan exactly, and the page matched a fresh load. No names overlapped on 300 tables with things on them. Of 3,400 crowded banquet tables, none panicked, and the slowest opened in about 1 s. I put nothing on paper, and tried no other browser.

### Bugs

**1. A chair that's pushed in at a slanted table can be drawn on the table's far side, or at its end, with "Everything has room".**

- Input: Add a table of 2 by 0.6 at 5, 3, turned 30°. Add a chair at 4.6, 3.05, turned 210°. It's pushed in at the side nearer the audience, and faces the table, with its back sticking out 8 cm.
- Right: the chair is drawn on that near side, as it is from 4.6, 2.95, or else the pair is listed. SPEC.md says that spreading never reverses which is in front of another, and README.md that this holds beside a slanted piece too.
- Seen: the chair goes 17.6 mm back and the table 17.6 mm forward, right through each other. The chair is drawn **behind the table, with its back to it**. Only their centers keep their order.
- A table of the usual size goes wrong too. Put one at 5, 3, turned 45°, with two chairs along each long side: at 4.54, 3.04 and 5.04, 2.54, turned 225°, and at 4.96, 3.46 and 5.46, 2.96, turned 45°. It's drawn with **two chairs off each end, facing each other, and none along its sides**.
- At 31 of 156 slanted tables with four or six chairs pushed in evenly, a chair ended up across the table's long middle line. I saw this only where a chair's center was under the table.

**2. The notes in color don't show where a piece really is, if that's on steps.** This is small, since the table of changes is right.

- Input: Add steps at 5, 3 and a prop at 5.05, 2.8. Go to "Check the spacing".
- Right: a blue patch on the steps for its "True place and size", and a line of 17.1 mm for "How far it moved", as the legend says.
- Seen: there's no patch, and the line starts at the edge of the steps. So the prop seems to have been at their foot all along.

### For the owner to decide

README.md allows each of these, but each could hurt a user.

- **Should something that stands on steps be drawn off them?** In bug 2, the prop is wholly on the steps. It's drawn on the floor in front of them, the key doesn't say otherwise, and the page says "Everything has room". On steps of 1.5 by 2 at 5, 3, a plant at 4.9, 3.1 is moved 20 mm and still runs into them, so it's misplaced for no gain, though that's listed.
- **Should old copies of one plan push the only copy of another out of the New menu?** Make "Act 1", "Act 2" and "Act 3", each from "Empty stage". Then use "Bring back" to go between Act 2 and Act 3, nudging a piece each time. At the ninth switch, Act 1 is gone from the menu and from the browser's storage, with no warning. The menu then has five entries for each of the other two, which all read the same.
- **Should the page keep up with a held arrow key on a full plan?** Put 80 chairs in 8 rows of 10, 0.55 apart across and 0.65 deep, on A4. Two seconds of Shift and Right on one of them, sent as 60 repeats, took 7 s to work through. On the slowest banquet table, it took 29 s.
