# Touchable Stage Plan

This is a page for audio describers. It turns a measured stage set into a raised-line drawing, with braille labels and a key, for blind patrons to explore before a play. It enlarges anything that's too small to feel, eases crowded furniture apart, shows how far each piece moved, and lists whatever still lacks room.

It runs in the browser with no server. It's written in Stet, whose pages are experimental, and has been tried only in Chromium. Nobody has yet read one of its drawings by touch, so try one with a reader before a performance.

## Make a master

Start the page with the first of these commands, which needs Node 22.15 or later.

    stet run --watch    # serves it at http://127.0.0.1:8080
    stet test           # runs the tests, some of them in Chromium
    stet prove          # proves the claims
    stet release        # writes the site to site/dist

1. Choose **New** and then **Empty stage**, which is 9 m by 5.5 m.
2. Press **Table**, and type 4.5 in "Center from left" and 3 in "Center from front". You can also drag a piece.
3. In the same way, add a **Chair** at 4.8 and 2.5, and then a **Lamp** at 4.1 and 3.1. The lamp now stands on Table.
4. Go to **Check the spacing**, where you can choose the paper and the gap to leave for a fingertip. It says that the scale is about 1:25, and "Everything has room". Chair has moved 5.1 mm forward, and Table and Lamp 5.1 mm back.
5. Go to **Print the master**. The key's rows are ch "Chair", lm "Lamp (on Table)" and tb "Table". **Download PDF** gives "Untitled set.pdf", which has two black-and-white sheets. Each sheet can also be downloaded as an SVG.
6. Print at actual size, and copy the sheets onto swell paper. Check with a ruler that the two marks at the top of each are 150 mm apart.

The plan is kept in the browser, and **Save** and **Open** keep it in a file.

## What's proved, and what's only tested

These are the main things that are proved, for every plan:

- Spreading never changes which piece's center is left of or in front of another's.
- Only furniture moves, by at most 20 mm each way, and every piece that moved is listed as a change.
- Braille has the same spacing at every scale.
- No two pieces share a label, and the key has one row for each piece that's drawn.
- Two pieces that are nearer than the gap are listed, unless they're fixed pieces that may touch.

The proofs don't reach these, which are only tested:

- Shapes and distances are worked out in floating point. So where a proof is about a gap, a side, a crossing or being inside something, it's about what the program measures.
- The proofs end at the marks that make up each sheet. Tests check that a symbol has the right shape and turn and is centered on its place, that the master has all of its sheets, and that the PDF, the SVGs and the page show them truly.
- The layout isn't proved always to finish without an error, or to find room. It's a search, and it may list a pair that a cleverer arrangement would part, or leave off a thing that had only a sliver of room.

That's enough to use the page. The rest of this file is for whoever changes it.

## The rules

A rule is proved only where its line begins with "Proved". Where SPEC.md is silent, a † marks what the owner decided, which is all that comes before it in that item. The rest was the programmers' choice.

- A *piece* is anything in the set. *Furniture* is any piece but a wall, a curtain, a stage edge, a door, a window, a fireplace, steps, a rug or a platform, which are *fixed*.
- A *thing* is a lamp, a plant or a prop, and counts as furniture. A *base* is a piece that one can stand on. A piece that's on no base is *on the floor*.
- The *smaller* of two pieces is the one with the less width times depth, even if it's round.
- The *gap* is the one that was chosen for a fingertip.
- Left and right are the audience's, and the audience is at the bottom of the sheet.

A plan has up to 80 pieces, on a stage of 1 to 50 m each way.

### Moving and enlarging

- Furniture may stand on a rug or a platform.
- Proved: only furniture moves, by at most 20 mm across and 20 mm up or down. No center crosses a wall, a curtain, a stage edge, or the true edge of a rug or a platform.
- Proved: each piece that's drawn has its true width, or 9 mm if that's more, and likewise its depth if it has one.
- Proved: every piece that moved has a row in the table of changes.
- Only tested: the numbers in that row.

### Order and sides

- Order goes by centers, and covers fixed pieces too. So a chair can be held back by the center of a distant door, and the list of problems then names the door. †
- Proved: one piece's center is drawn left of another's exactly when it's left of it on the stage, and likewise for in front. So pieces that are in line stay in line. That covers every piece that's drawn, things on tables included.
- Centers aren't enough beside a slanted piece. So a piece is also in front of another if it would run into it by going straight back, and likewise for the other three ways. Of two that overlap on the stage, the smaller goes by its center. If they're the same size, the one that's drawn later does.
- Proved: in that sense too, no move puts a piece in front of one that it's behind on the stage, and likewise for left and right. That leaves out these pairs:
  - It leaves out two whose outlines overlap on the paper. They're listed, unless they may touch, or one is on its base or is inside the edge of a rug or a platform.
  - It leaves out two that are drawn 40 mm or more apart, which is too far for moves to have swapped them.
  - It leaves out two of which the one that goes by its center has that inside the other on the stage. The next section covers those that are tucked. No rule on sides covers the rest: two of the same size, a pair with a thing on a base in it, and a pair with a fixed piece in it, such as a prop on steps or a small rug under a table.

### Tucked furniture

Furniture on the floor is *tucked* under larger furniture on the floor if its center is inside that piece. A center that's right on the edge isn't tucked, and nothing is tucked under a thing that's on a base. Tucked or not, furniture on the floor that overlaps a table is moved off it at its own side if it can be, and is otherwise listed.

- A tucked piece belongs at the nearest edge of the piece that it's under. On a tie that's any of them, and on a curve it's the tangent. †
- The order of centers and the 20 mm limit come first. So a floor lamp that's right on the long middle line of an unturned sideboard can't get to a long edge, and is listed. †
- Proved: no move takes its center across the larger piece's middle line parallel to that edge. If either has moved, it's wholly beyond the line of that edge, or else the pair is listed as crowded.
- Only tested: finding the tucked pieces and their nearest edges, that a pair that hasn't moved is listed, that a tucked piece usually gets room if there is some, and that one that has none doesn't keep distant pieces from being parted.

### Crowded pieces, and those that may touch

- Fixed pieces may touch on the paper if they're within 10 cm on the stage, and either one is a wall, a curtain, a stage edge, a rug or a platform, or they're a door and its steps. A rug or a platform counts by its edge, at its true size.
- Such a pair isn't listed as crowded anywhere along its length, though one may be listed as hidden. So a narrow V of walls is fine, and so is a platform against a wall. †
- Proved: a pair is listed as crowded exactly when it's nearer than the gap and isn't one that may touch. Only the kinds above may touch, so furniture never may. Every piece that runs outside the drawing is listed too.
- Only tested: that pieces have to be within 10 cm on the stage before they may touch.

### Hidden pieces

- A piece that may touch others is listed as hidden unless a stretch of it is clear of those that cover it. That's 3 mm for a wall or a fireplace, which are solid, and 6 mm for the rest. Of a wall and a curtain, the one that was added later is on top.
- That stretch also has to be the gap from any line that runs within 30° of it, unless the piece is set into that line, as a door is into its wall. Only a wall counts against a wall, and only a wall, a curtain or a stage edge against a door or a window. Fireplaces and steps don't count either way.
- A hidden piece is still drawn, and stays in the key. The owner settled that and the limits of 3 mm, 6 mm and 30°, which nobody has tried by touch.
- Proved: every piece that's found to be hidden is listed.
- Only tested: finding them.

### Labels and the key

- A label is two letters from the piece's name, or two or three that the describer types. One that has no place on the drawing stays in the key, marked "(no label)".
- A row that's too long for a whole column runs on into the next. † It begins where the last row ended, and its label isn't repeated where it runs on.
- A saved plan is checked as it's opened, and is refused if two pieces share a label.
- Proved: no two pieces share a label.
- Proved: the key has one row for each piece that's drawn, and no other. Each row's label and words are on one of the key's sheets.
- Proved: a label that got a place is drawn there, inside the drawing. It's 6 mm from any other label, and at least 5 mm and at least the gap from every other piece. A thing's label is that far inside its table. Every label that got no place is listed.
- Only tested: that a row has the right symbol and all the right words, isn't printed twice, and keeps within the margins. So are that a label is clear of its own piece and of leaders, that it's nearer to its own piece's outline than to any other or has a leader drawn to it, and that most labels do get a place.

### Leaders

A *leader* is a thin line from a piece to its label. It's measured from its edge to a piece's outline, or to the edge of a rug or a platform.

- A leader keeps the gap from every other piece and leader where it can. A tight label is better than none, so otherwise it may come as near as 2 mm. † No label loses its place so that another's leader can have room.
- A tight leader is listed once, with whatever it comes nearest to. On a tie that's a piece before a leader, and then the one that was added first. † A tie is to the micrometer, before the distance is rounded down. Two leaders that are too near each other are both listed.
- Proved: a leader is listed exactly when it's nearer than the gap to another piece or another leader.
- Only tested: that it's listed once, with the right neighbor and distance, that it always keeps 2 mm, and that it's tight only if its label has no roomier place.

### Braille, and printing it at its size

- The braille is uncontracted Unified English Braille at the Marburg Medium spacing, with no signs for capitals or accents. Characters that it can't write are left out, and listed. The numbers on each side of one stay separate.
- Proved: each cell has all of its raised dots and no others. Dots are 2.5 mm apart, and cells 6 mm apart.
- A printer can still shrink a page, so the PDF asks it not to, and every sheet has two marks in its margin to check a printout by. They're at least 5 mm from the paper's edge and 3 mm from anything else that's raised, and aren't in the key. The scale bar is just for the reader. †
- The marks are upright ticks, 1 mm by 3 mm, on either side of the middle of the top margin. They begin 5.5 mm from the paper's edge.
- Proved: every sheet, of the drawing and of the key, has two marks that are level and exactly 150 mm apart.
- Only tested: which dots each character has, that a dot is 1.5 mm wide, and that the marks are on the paper and clear of its edge and of other ink.

### Things on bases, on the stage

- A thing may stand on a table, a round table, a cabinet, a chair, a sofa, a bed or a fireplace. Its center is always within the base's true outline, edge included. Choosing a base that it isn't within puts it at the base's center. †
- Moving its center into a base from outside puts it on that base, or on the last added of several. Otherwise, taking it out of its base puts it on the last added base that it's still within, and on the floor only if there's none. One that was put on the floor stays there until it enters a base. † A base that's moved under a thing doesn't pick it up.
- Moving or turning a base takes its things along, to the nearest centimeter, and resizing doesn't. One that would be left outside, or at a place that can't be typed, goes to the base's center. † Dragging a base's corner is resizing, though it shifts the center.
- Removing a base leaves its things on the floor, and Duplicate copies one piece alone, onto the floor. †
- A file that has a thing outside its base, or on something that's no base, is refused. A plan from before there were bases opens with everything on the floor, and gives the master that it gave unless something in it is tucked. †
- Proved: after any change, each thing is either on the floor, or has its center within a base that exists.
- Proved: a thing that's moved doesn't drop from its base to the floor while its center is within any base.
- Only tested: that a thing stays on its own base when it's moved within it. So are which base it goes on, and where it goes when its base is moved, turned or resized.

### Things on bases, on the drawing

- A thing on a table or a round table is drawn inside it, with its label, if both can keep the gap and that causes no new problem. Things added earlier get room first. Each label on that table is nearer to its own piece's ink than to any other's. †
- The gap from a table's edge is measured from the inside of its line. A thing's label is as far from it as any label is from its piece, and never has a leader.
- A thing shifts within its table by about as little as gives it room. An earlier thing doesn't shift for a later one, but its label may move. The table's label may move too: beside the table, just inside its edge, or onto a leader that has room. No other label moves.
- A thing doesn't cross the edge of a rug or a platform with its table, since the key still names it. It's left off instead. † The same goes for a wall, a curtain or a stage edge.
- Any other thing on a base is left off the drawing, label and all. Its base's row in the key names it, and it's listed under "Only in the key", which isn't a problem. †
- Proved: each piece is either drawn or left off, and only a thing on a base is left off. A thing that's drawn on its base is on a table or a round table, and has a label and a row in the key. It's at least the gap from the inside of the table's edge, and from every other piece. That holds because each thing is checked on every call, and is left off if it fails.
- Proved: the scale, and every other piece's place and size, are just what they'd be without the things on bases. No other piece loses its label to them. †
- Only tested: that a thing is drawn when there's room, that a label on a table is nearest to its own ink, and that a thing that's left off is listed and is named once in its base's row. So are that things add no problem to the list, unless their names have characters that the braille leaves out, and that a later thing takes no room from an earlier one.

### Names on the stage

- Where names among one base and its things would overlap, just one is shown: the selected piece's, or else the base's, or else the earliest added. Screen readers still get every name. †
- A name that's left out takes no room from another, and names that aren't of one base and its things may still overlap. A name's width is estimated from its letters, a little generously, since the font is the device's own.
- Only tested: all of this, on examples.

### Changing a kind

- A piece's kind can be changed to any other, as one step for Undo. If its name is just the old kind's, alone or with a space and digits, it's named as a new piece would be, and its label follows unless it was typed. †
- A thing stays on its base if it still can, and is otherwise left where it was, on the floor. † A thing that's changed to a kind that's no thing is left there too. A change of kind never puts anything on a base.
- Proved: every piece keeps its place, width, turn and position in the order added. The changed one keeps its depth if both kinds have a Depth field, and otherwise takes the new kind's usual one. It keeps a label that was typed, and keeps both name and label unless it's found to be named for its old kind. †
- Proved: all that can happen to another piece is that it's left on the floor, and only if its base can no longer hold it. Choosing the kind that a piece has changes nothing.
- Only tested: which names count as the old kind's, and the new name and label. So are that one Undo brings the plan back, and that the master is that of a piece that was added as that kind.

### Choosing from a list

- Keys that are pressed in the closed "Kind" or "Stands on" list make one choice, until the describer leaves the list or does anything else. It gives the plan that picking the last entry would, as one step for Undo, or as none if it ends where it began. Each pick from the opened list is a choice of its own. †
- The lists for the paper's size, its way round and the gap take keys in the same way. A choice is shown and saved as the keys go, and opening the list ends it.
- Only tested: all of this, with random keys in each list that changes the plan.

### Replacing a plan

- The New menu offers ten of the plans that New or Open replaced. When one has to go, it's the oldest whose title a newer entry also has, and only if there's none is it the oldest of all. Plans are told apart by title alone, so two that are both "Untitled set" count as copies of one. †
- If a plan that's being replaced can't be kept in the browser, it's downloaded as Save would, the page says so, and the other plan opens. An untouched sample or empty stage needs no file. †
- That message stays until it's dismissed. The New menu may offer that plan too, but not after a reload. The page can't tell if the browser refuses the download, but Undo still has the plan until the page is closed.
- Proved: a plan that's replaced goes first in the menu's list, unless it's an untouched sample or empty stage. The list never grows past ten. It loses the latest copy of another title only if that's the oldest entry, and the ten that are left all have different titles.
- Only tested: which old copy goes, and that the list is stored and shown. So is that a replaced plan is always left in the menu or in a file, by replacing plans in each way as the storage fills and empties.

## Known limits

The owner has chosen to leave these. In their plans, lengths are in meters, and a place is the center's distance from the left and then from the front. The stage is 10 by 6, on landscape A3 with a gap of 5 mm.

- **A doorway's label can seem to be another piece's.** A label is nearest to its own piece's outline, and a door's outline takes in its opening. Put a wall 8 long and a door 1.6 wide both at 5, 3, and a chair at 5, 3.75. The door's label is 6.9 mm from the chair and 23 mm from the door's ink, with no leader and nothing listed.
- **A knot of furniture can stop all spreading.** If every attempt takes something across a wall or a rug's edge, or past another piece, nothing is moved. A table at 1.5, 5 and a chair at 2.45, 5 are parted when they're alone. Add a rug of 3 by 1.5 at 7.5, 1.5, a sofa at 6.95, 2.15, lamps at 8.45, 1.6 and 7.9, 1.15, and a table at 7.6, 0.95, and that far pair is listed as crowded, with no reason given.
- **A piece that stands on steps is drawn off them,** if it can be, and neither the key nor the list says so. With steps at 5, 3, a prop at 5.05, 2.8 is drawn 17.1 mm forward, and the notes in color don't show its true place, though the table of changes is right. On steps of 1.5 by 2 at 5, 3, a plant at 4.9, 3.1 can't get off, so it's moved 20 mm and is still listed.
- **The page falls behind a held arrow key on a full plan.** Put 80 chairs in 8 rows of 10, 0.55 apart across and 0.65 deep, on A4, and hold Shift and Right on one of them. Two seconds of that took 7 s to work through, and on a crowded banquet table it took 29 s.

## How the ink is tested

The tests make sets of up to 80 pieces, on stages of every size and on every paper, with some labels of three letters and some things on bases. They write each as a PDF, read it back, find each symbol by its shape, and measure the ink with a ruler of their own. They do the same with six sets that they download from the page, and check that the SVGs have the same ink. They expect that:

- The middles of the symbols are in the stage's order, and have moved as far as the table says.
- Ink that's closer than the gap is listed, unless its pieces may touch.
- Every piece that's drawn has some ink of its own, once white patches have wiped out what's under them, or else is listed as hidden or as running into another.
- Each drawn piece's label is on the drawing once or is listed, and is in the key once, with its symbol and name.
- A thing on a base has its ink and its label inside its table, or has no ink and is named in its base's row.
- Nothing else is raised within 3 mm of any braille, and the scale bar is true.
- Each sheet's top margin has just its two marks, 150 mm apart and clear of the edge and of other ink.

Other generated tests expect that furniture is drawn on its own side of each piece and of the edge of a rug or a platform, and that a piece that runs along a longer line is set into it, clear of it or listed. The colors on the screen aren't tested.

## The code

| In site/src | What it has |
|-|-|
| braille.stet, geometry.stet | Cells and dots, and shapes and the gaps between them |
| set/ | The measured set, its labels, what stands on what, what a drag does to a piece, the names on the stage, and which replaced plans are kept. scale.stet gives a piece's true place |
| layout/ | Scaling, spreading, placing labels and listing problems. Start at layout.stet and drawing.stet. See axis.stet, sides.stet and tucks.stet for how the order is kept, tags.stet for labels, and things.stet for things on tables |
| print/ | The symbols, the master and the key, as a PDF or an SVG. audit.tests checks the rules on a file's ink |
| ui/, app.stet | The state and the views, of which the other files have none. work.stet has the plan and Undo. A list that changes the plan goes in a ListField, and driver.tests has the page tests' helpers |
| plans.tests, random_plans.tests, ruler.tests | The plans that tests share, the generated ones, and the tests' own way of measuring |

In the code, a *figure* is a piece as it's drawn, a *tag* is the place of its braille label, a *caption* is its name on the stage, and a *zone* is a rug or a platform.

The page uses Stet's look, icons, tabs, menus, toasts, tooltips, shortcuts, uploads, data_table, zoomable and undo. These parts were left:

- zoomable is on the touch plan but not on the stage, where a drag and the arrow keys move a piece.
- shortcuts has Undo and Redo, but not the arrow keys or Delete, which belong to the piece that has the focus.
- panes isn't used, since each drawing has a fixed shape and already fills the window's height.
- combobox isn't used for Kind, since its 18 choices need no search, and the page's other lists are plain too.
- dialog isn't used, since every change can be undone and a replaced plan is kept, so nothing needs confirming.
