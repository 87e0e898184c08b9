# Touchable Stage Plan

A page for audio describers. It turns a measured stage set into a raised-line drawing, with braille labels and a key, for blind patrons to explore before a play. It runs in the browser with no server. It's written in Stet, whose pages are experimental, and has been tried only in Chromium.

1. **Set the stage.** Add walls, doors and furniture. Drag them, or type their measurements in meters. A piece's kind can be changed later. A lamp, a plant or a prop can stand on furniture.
2. **Check the spacing.** Choose the paper, and the gap to leave for a fingertip. The page enlarges anything under 9 mm, eases crowded furniture apart and places the labels. It shows how far each piece moved, and lists what still lacks room and what's only in the key.
3. **Print the master.** Download the drawing and its key as a black-and-white PDF, or each sheet as an SVG. Print at actual size, for swell paper, and check with a ruler that the two marks at the top of each sheet are 150 mm apart.

The plan is kept in the browser, and Save and Open keep it in a file. The New menu also offers ten of the plans that New or Open replaced, and drops old copies of a plan first. Plans are told apart by title alone, so give each its own. If the browser has no room to keep a plan that's being replaced, it's downloaded instead.

    stet run --watch    # serves it at http://127.0.0.1:8080, with Node 22.15 or later
    stet test           # runs the tests, some of them in Chromium
    stet prove          # proves the claims
    stet release        # writes the site to site/dist

## Known limits

The owner has chosen to leave these. REVIEWS.md has a plan that shows each.

- **A doorway's label can seem to be another piece's.** A label is nearest to its own piece's outline, and a door's outline takes in its opening. So the label can be nearer to a chair's ink than to the door's, with no leader and nothing listed.
- **A knot of furniture can stop all spreading.** If every attempt takes something across a wall or a rug's edge, or past another piece, nothing is moved. Pairs far from the knot are then listed as crowded, with no reason given.
- **A piece that stands on steps is drawn off them,** if it can be, and neither the key nor the list says so. If it can't, it may be moved 20 mm and still be listed. The notes in color don't show a true place that's on steps, though the table of changes is right.
- **The page falls behind a held arrow key on a full plan.** Two seconds of it on 80 pieces took from 7 to 29 s to work through.

## The rules that it keeps

Some of each rule is proved for every plan, and the rest is only tested. These gaps are shared by all of them:

- Shapes and distances are worked out in floating point, and that's only tested. So where a proof is about a gap, a side, a crossing or being inside something, it's about what the program measures.
- The proofs end at the marks that make up each sheet. It's only tested that a symbol has the right shape and turn and is centered on its place, that the master has all of its sheets, and that the PDF, the SVGs and the page show them truly.
- It's only tested that the layout always finishes, without an error.

Below, a *thing* is a lamp, a plant or a prop, and a *base* is a piece that one can stand on. Things count as furniture. A *leader* is a thin line from a piece to its label. The *gap* is the one that was chosen for a fingertip.

**Spreading never reverses which is left of or in front of another.**

- Proved: one piece's center is drawn left of another's exactly when it's left of it on the stage, and likewise for in front. So pieces that are in line stay in line. That covers every piece that's drawn, things on tables included.
- Proved too, since centers aren't enough beside a slanted piece: no move puts a piece in front of one that it's behind on the stage, and likewise for left and right. That leaves out these pairs:
  - Two whose outlines overlap on the paper. They're listed, unless they may touch, or one is on its base or is inside the edge of a rug or a platform.
  - Two that are drawn 40 mm or more apart, which is too far for moves to have swapped them.
  - Two of which the smaller has its center inside the other on the stage. If they're the same size, that's the one that's drawn later. The next rule covers furniture on the floor that's inside larger furniture on the floor. No rule on sides covers the rest: two of the same size, a pair with a thing on a base in it, and a pair with a fixed piece in it, such as a prop on steps or a small rug under a table.

**Tucked furniture is drawn at its own side, or is listed.** Furniture on the floor is *tucked* under a larger piece there if its center is inside that piece. It belongs at the nearest edge.

- Proved: no move takes its center across that piece's middle line parallel to that edge. If either has moved, it's wholly beyond the line of that edge, or else the pair is listed as crowded.
- Only tested: finding the tucked pieces and their nearest edges, that a pair that hasn't moved is listed, that a tucked piece usually gets room if there is some, and that one that has none doesn't keep distant pieces from being parted.

**Nothing is moved far, or without saying so.**

- Proved: only furniture moves, by at most 20 mm across and 20 mm up or down. No center crosses a wall, a curtain, a stage edge, or the true edge of a rug or a platform. Each piece that's drawn has its true width, or 9 mm if that's more, and likewise its depth if it has one. Every piece that moved has a row in the table of changes.
- Only tested: the numbers in that row.

**Braille keeps its size at every scale.** A printer can still shrink a page, so the PDF asks it not to.

- Proved: each cell has all of its raised dots and no others. Dots are 2.5 mm apart, and cells 6 mm apart.
- Only tested: which dots each character has, and that a dot is 1.5 mm wide.

**A shrunken printout shows.**

- Proved: every sheet, of the drawing and of the key, has two marks that are level and exactly 150 mm apart.
- Only tested: that they're on the paper, 5 mm from its edge and 3 mm from other ink.

**Each label is unique, and is in the key exactly once.** A saved plan is checked as it's opened, and refused if two pieces share a label.

- Proved: no two pieces share a label. The key has one row for each piece that's drawn, and no other. Each row's label and words are on one of the key's sheets.
- Only tested: that a row has the right symbol and all the right words, isn't printed twice, and keeps within the margins.

**A label has room.**

- Proved: a label that got a place is drawn there, inside the drawing. It's 6 mm from any other label, and at least 5 mm and at least the gap from every other piece. A thing's label is that far inside its table.
- Only tested: that a label is clear of its own piece and of leaders, that it's beside its piece or has a leader drawn to it, and that most labels do get a place.

**Anything that can't be given enough space is listed.** Some fixed pieces may touch, such as a door and its wall. Such a pair isn't listed as crowded anywhere along its length, though one of them is listed if the other hides it.

- Proved: a pair is listed as crowded exactly when it's nearer than the gap and isn't one that may touch. Only the kinds named under "What was decided" may touch, so furniture never may. The list also has every piece that runs outside the drawing, every label that got no place, and every piece that's found to be hidden.
- Only tested: that pieces have to be within 10 cm on the stage before they may touch, and finding the hidden ones.

**A leader has room, or is listed.**

- Proved: a leader is listed exactly when it's nearer than the gap to another piece or another leader.
- Only tested: that it's listed once, with the right neighbor and distance, that it always keeps 2 mm, and that it's tight only if its label has no roomier place.

**A thing stays on its base.** A saved plan is checked as it's opened, and refused if a thing is outside its base.

- Proved: after any change, each thing is either on the floor, or has its center within a base that exists.
- Proved: a thing that's moved doesn't drop from its base to the floor while its center is within any base.
- Only tested: that a thing stays on its own base when it's moved within it. So are which base it goes on, and where it goes when its base is moved, turned or resized.

**A thing on a base is drawn inside it or left off, and never both or neither.**

- Proved: each piece is either drawn or left off, and only a thing on a base is left off. A thing that's drawn on its base is on a table or a round table, and has a label and a row in the key. It's at least the gap from the inside of the table's edge, and from every other piece. That holds because each thing is checked on every call, and is left off if it fails.
- Only tested: that a thing is drawn when there's room, that a label on a table is nearest to its own ink, and that a thing that's left off is listed and is named once in its base's row.

**Things on bases do the rest no harm.**

- Proved: the scale, and every other piece's place and size, are just what they'd be without them. No other piece loses its label.
- Only tested: that they add no problem to the list, unless their names have characters that the braille leaves out, and that a later thing takes no room from an earlier one.

**Changing a kind moves no piece on the stage.**

- Proved: every piece keeps its place, width, turn and position in the order added. The changed one keeps its depth if both kinds have one, and otherwise takes the new kind's. It keeps a label that was typed, and keeps both name and label unless it's found to be named for its old kind. All that can happen to another piece is that it's left on the floor, and only if its base can no longer hold it. Choosing the kind that a piece has changes nothing.
- Only tested: which names count as the old kind's, and the new name and label. So are that one Undo brings the plan back, and that the master is that of a piece that was added as that kind.

**A choice gives the same plan however it's reached, and one Undo takes it back.** This is only tested, with random keys in each list that changes the plan.

**A plan that's replaced is left in the New menu or in a file.** This is only tested, by replacing plans in each way as the storage fills and empties. The page can't tell if the browser then refuses the download, but Undo still has the plan until the page is closed.

**Old copies never push a plan out of the New menu.**

- Proved: a plan that's replaced goes first in the menu's list, unless it's an untouched sample or empty stage. The list never grows past ten. It loses the latest copy of another title only if that's the oldest entry, and the ten that are left all have different titles.
- Only tested: which old copy goes, and that the list is stored and shown.

### What's only tested

The tests make sets of up to 80 pieces, on stages of every size and on every paper, with some labels of three letters. They write each as a PDF, read it back, find each symbol by its shape, and measure the ink with a ruler of their own. Some sets have things on their bases. They do the same with six sets that they download from the page, and check that the SVGs have the same ink. They expect that:

- The middles of the symbols are in the stage's order, and have moved as far as the table says.
- Ink that's closer than the chosen gap is listed, unless its pieces may touch.
- Every piece that's drawn has some ink of its own, once white patches have wiped out what's under them, or else is listed as hidden or as running into another.
- Each drawn piece's label is on the drawing once or is listed, and is in the key once, with its symbol and name.
- A thing on a base has its ink and its label inside its table, or has no ink and is named in its base's row.
- Nothing else is raised within 3 mm of any braille, and the scale bar is true.
- Each sheet's top margin has just its two marks, 150 mm apart and clear of the edge and of other ink.

Other generated tests expect that furniture is drawn on its own side of each piece and of a floor's edge, and that a piece that runs along a longer line is set into it, clear of it or listed. They expect that a label is nearer to its own piece's outline than to any other, or else has a thin line that leads there. Which names are shown on the stage is tested on examples. The colors on the screen aren't tested.

Finding room is a search, and it may list a pair that a cleverer arrangement would part, or leave off a thing that had only a sliver of room. Nobody has yet read one of these drawings by touch, so try one with a reader before a performance.

## What was decided where the brief is silent

The owner decided these:

- Order goes by centers, and covers fixed pieces too. So a chair can be held back by the center of a distant door, and the list of problems then names the door.
- Tucked furniture belongs at the nearest edge of the piece that it's under. On a tie that's any of them, and on a curve it's the tangent. The order of centers and the 20 mm limit come first. So a floor lamp that's right on the long middle line of an unturned sideboard can't get to a long edge, and is listed.
- Fixed pieces that may touch aren't listed just for being close along part of their length. A narrow V of walls and a platform against a wall are fine.
- The limits of 3 mm, 6 mm and 30° for a hidden piece, below, stay as they are, and a hidden piece stays in the key. Nobody has tried those limits by touch.
- A leader, the thin line from a piece to its label, keeps the chosen gap from every other piece and leader where it can. A tight label is better than none, so otherwise it may come as near as 2 mm. It's then listed once, with whatever it comes nearest to. On a tie that's a piece before a leader, and then the one that was added first.
- Every sheet has two marks in its margin, 150 mm apart, to check a printout by. They're at least 5 mm from the paper's edge and 3 mm from anything else that's raised, and aren't in the key. The scale bar is just for the reader.
- A lamp, a plant or a prop (a *thing*) may stand on a table, a round table, a cabinet, a chair, a sofa, a bed or a fireplace (a *base*). Its center is always within the base's true outline, edge included. Choosing a base that it isn't within puts it at the base's center. Moving its center into a base from outside puts it on that base, or on the last added of several. Otherwise, taking it out of its base puts it on the last added base that it's still within, and on the floor only if there's none. One that was put on the floor stays there until it enters a base.
- Moving or turning a base takes its things along, to the nearest centimeter, and resizing doesn't. One that would be left outside, or at a place that can't be typed, goes to the base's center. Removing a base leaves its things on the floor, and Duplicate copies one piece alone, onto the floor.
- The other pieces are scaled and spread as if the things on bases weren't there, and lose no label to them. A thing on a table or a round table is drawn inside it, with its label, if both can keep the chosen gap and that causes no new problem. Things added earlier get room first. Each label on that table is nearer to its own piece's ink than to any other's.
- Any other thing on a base is left off the drawing, label and all. Its base's row in the key names it, and it's listed under "Only in the key", which isn't a problem. A row that's too long for a whole column runs on into the next.
- Older plans open with everything on the floor, and give the master that they gave unless something in them is tucked. A file that has a thing outside its base, or on something that's no base, is refused.
- A thing doesn't cross the edge of a rug or a platform with its table, since the key still names it. It's left off instead.
- A piece's kind can be changed to any other, as one step for Undo, and that moves no piece. It keeps its place, size, turn, name, label and position in the order added, with two exceptions. If either kind has no Depth field, it takes the new kind's usual depth. If its name is just the old kind's, alone or with a space and digits, it's named as a new piece would be, and its label follows unless it was typed.
- After a change of kind, a thing stays on its base if it still can. If that leaves it with no base, the floor is the right place for it, and it stays where it was.
- Keys that are pressed in the closed "Kind" or "Stands on" list make one choice, until the describer leaves the list or does anything else. It gives the plan that picking the last entry would, as one step for Undo, or as none if it ends where it began. Each pick from the opened list is a choice of its own.
- The New menu keeps ten plans. When one has to go, it's the oldest whose title a newer entry also has, and only if there's none is it the oldest of all. Plans are told apart by title alone, so two that are both "Untitled set" count as copies of one.
- If a plan that's being replaced can't be kept in the browser, it's downloaded as Save would, the page says so, and the other plan opens. An untouched sample or empty stage needs no file.
- On the stage, where names among one base and its things would overlap, just one is shown: the selected piece's, or else the base's, or else the earliest added. Screen readers still get every name.

The rest were the programmers' choices:

- Left and right are the audience's, and the audience is at the bottom of the sheet.
- A piece is also in front of another if it would run into it by going straight back, and likewise for the other three ways. Of two that overlap on the stage, the smaller goes by its center.
- The smaller of two pieces is the one with the less width times depth, even if it's round. A center that's right on an edge isn't tucked, and nothing is tucked under a thing that's on a base.
- Fixed pieces may touch on the paper if they're within 10 cm on the stage and one is a wall, a curtain, a stage edge, a rug or a platform, or if they're a door and its steps. A rug or a platform counts by its edge, at its true size.
- A piece that may touch others is listed as hidden unless a stretch of it is clear of those that cover it. That's 3 mm for a wall or a fireplace, which are solid, and 6 mm for the rest. It's still drawn, and stays in the key. Of a wall and a curtain, the one that was added later is on top.
- That stretch also has to be the chosen gap from any line that runs within 30° of it, unless the piece is set into that line, as a door is into its wall. Only a wall counts against a wall, and only a wall, a curtain or a stage edge against a door or a window. Fireplaces and steps don't count either way.
- A leader is measured from its edge to a piece's outline, or to the edge of a rug or a platform. A tie is to the micrometer, before the distance is rounded down. Two leaders that are too near each other are both listed.
- No label loses its place so that another's leader can have room. That leader stays tight, and is listed.
- The marks for the ruler are upright ticks, 1 mm by 3 mm, on either side of the middle of the top margin. They begin 5.5 mm from the paper's edge.
- Furniture that's on the floor and overlaps a table is moved off it if it can be, at its own side, and is otherwise listed. Furniture may stand on a rug or a platform.
- A base that's moved under a thing doesn't pick it up. Dragging a base's corner is resizing, though it shifts the center.
- A thing that's changed to a kind that's no thing is left on the floor, where it was. A change of kind never puts anything on a base.
- The lists for the paper's size, its way round and the gap take keys in the same way. A choice is shown and saved as the keys go, and opening the list ends it.
- The message that a plan was downloaded stays until it's dismissed. The New menu may offer that plan too, but not after a reload.
- On the stage, a name that's left out takes no room from another, and names that aren't of one base and its things may still overlap. A name's width is estimated from its letters, a little generously, since the font is the device's own.
- A thing shifts within its table by about as little as gives it room. An earlier thing doesn't shift for a later one, but its label may move. The table's label may move too: beside the table, just inside its edge, or onto a leader that has room. No other label moves.
- A thing's label is as far from it as any label is from its piece, and never has a leader. The gap from a table's edge is measured from the inside of its line.
- A thing is never moved across a wall, a curtain or a stage edge, even if its table is. It's left off instead.
- A row that's too long for a whole column begins where the last one ended, and its label isn't repeated where it runs on.
- The braille is uncontracted Unified English Braille at the Marburg Medium spacing, with no signs for capitals or accents. Characters that it can't write are left out, and listed. The numbers on each side of one stay separate.
- A label is two letters from the piece's name, or two or three that the describer types. One that has no place on the drawing stays in the key, marked "(no label)".
- A plan has up to 80 pieces, on a stage of 1 to 50 m each way.

## The code

| In site/src | |
|-|-|
| braille.stet, geometry.stet | Cells and dots, and shapes and the gaps between them |
| set/ | The measured set, its labels, what stands on what, what a drag does to a piece, and where names go on the stage |
| layout/ | Scaling, spreading, placing labels and listing problems. Start at layout.stet, and see axis.stet, sides.stet and tucks.stet for how the order is kept, and things.stet for things on tables |
| print/ | The symbols, the master and the key, as a PDF or an SVG. audit.tests checks the rules on a file's ink |
| ui/, app.stet | The state and the views, of which the other files have none. A list that changes the plan goes in a ListField |

It uses Stet's look, icons, tabs, menus, toasts, tooltips, shortcuts, uploads, data_table, zoomable and undo. These parts were left:

- zoomable is on the touch plan but not on the stage, where a drag and the arrow keys move a piece.
- shortcuts has Undo and Redo, but not the arrow keys or Delete, which belong to the piece that has the focus.
- panes isn't used, since each drawing has a fixed shape and already fills the window's height.
- combobox isn't used for Kind, since its 18 choices need no search, and the page's other lists are plain too.
- dialog isn't used, since every change can be undone and a replaced plan is kept, so nothing needs confirming.
