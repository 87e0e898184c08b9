# Touchable Stage Plan

A page for audio describers. It turns a measured stage set into a raised-line drawing, with braille labels and a key, for blind patrons to explore before a play. It runs in the browser with no server. It's written in Stet, whose pages are experimental, and has been tried only in Chromium.

1. **Set the stage.** Add walls, doors and furniture. Drag them, or type their measurements in meters.
2. **Check the spacing.** Choose the paper, and the gap to leave for a fingertip. The page enlarges anything under 9 mm, eases crowded furniture apart and places the labels. It shows how far each piece moved, and lists what still lacks room.
3. **Print the master.** Download the drawing and its key as a black-and-white PDF, or each sheet as an SVG. Print at actual size, for swell paper.

The plan is kept in the browser, and Save and Open keep it in a file.

    stet run --watch    # serves it at http://127.0.0.1:8080, with Node 22.15 or later
    stet test           # runs the tests, some of them in Chromium
    stet prove          # proves the claims
    stet release        # writes the site to site/dist

## The rules that it keeps

The proofs are about calls that return. That the layout never panics is only tested.

**Spreading never reverses which is left of or in front of another.** It's proved that in the finished layout, one piece's center is left of another's just if it is on the stage, and likewise for in front. So pieces that are in line stay in line. That each symbol is drawn where the layout puts it is only tested.

**Braille keeps its size at every scale.** It's proved that a run of braille has all of its raised dots and no others, 2.5 mm apart in cells 6 mm apart. Which dots each character has is only tested. So are the 1.5 mm width of a dot, and that the PDF and the SVG keep these sizes. A printer can still shrink a page, so the PDF asks it not to, and the page gives a length to check with a ruler.

**Each label is unique, and is in the key exactly once.** It's proved that no two pieces share a label, and that the key's rows have each piece's label once. A plan that's read from a file or from the browser is checked for that, and refused if it fails. Drawing the rows on their sheets is only tested.

**Anything that can't be given enough space is listed.** It's proved that the list of problems has every pair of pieces that measures less than the chosen gap, every piece that measures as outside the drawing, and every label that got no place. The measuring is only tested. So are the choice of which fixed pieces may touch, that a label's place is clear, and that the page shows the list.

These are only tested, on examples and on generated sets:

- Only furniture moves, by at most 20 mm across and 20 mm up or down. Its center never crosses a wall, a curtain, or the edge of a rug or a platform.
- Nothing else is raised within 3 mm of any braille.
- A label is nearer to its own piece than to any other, or else has a thin line that leads there.

Finding room is a search, and it may list a pair that a cleverer arrangement would part. Nobody has yet read one of these drawings by touch, so try one with a reader before a performance.

## What was decided where the brief is silent

- Left and right are the audience's, and the audience is at the bottom of the sheet.
- Order goes by centers, and covers fixed pieces too. So a chair can be held back by the center of a distant door, and the list of problems then names the door.
- Fixed pieces may touch on the paper if they're within 10 cm on the stage and one is a wall, a curtain, a stage edge, a rug or a platform, or if they're a door and its steps.
- A thing on a table is moved off it if it can be, and is otherwise listed. Furniture may stand on a rug or a platform.
- The braille is uncontracted Unified English Braille at the Marburg Medium spacing, with no signs for capitals or accents. Characters that it can't write are left out, and listed.
- A label is two letters from the piece's name, or two or three that the describer types. One that has no place on the drawing stays in the key, marked "(no label)".
- A plan has up to 80 pieces, on a stage of 1 to 50 m each way.

## The code

| In site/src | |
|-|-|
| braille.stet, geometry.stet | Cells and dots, and shapes and the gaps between them |
| set/ | The measured set, its labels, and what a drag does to a piece |
| layout/ | Scaling, spreading, placing labels and listing problems. Start at layout.stet, and see axis.stet for how the order is kept |
| print/ | The symbols, the master and the key, as a PDF or an SVG |
| ui/, app.stet | The state and the views, of which the other files have none |

It uses Stet's look, icons, tabs, menus, toasts, tooltips, shortcuts, uploads, data_table, zoomable and undo. These parts were left:

- zoomable is on the touch plan but not on the stage, where a drag and the arrow keys move a piece.
- shortcuts has Undo and Redo, but not the arrow keys or Delete, which belong to the piece that has the focus.
- panes isn't used, since each drawing has a fixed shape and already fills the window's height.
- dialog isn't used, since every change can be undone and so nothing needs confirming.
