# Squares of Gold Leaf

A gilder has covered a panel with square leaves, no two alike. Her sketch shows which leaves meet, but draws them all as misleading rectangles. From one or two given sides you find the rest, and the sketch straightens as you go. There's a pattern book of twenty panels, from Moroń's rectangle of 1925 to Duijvestijn's squared square, and after that as many freshly made ones as you like.

    stet run --watch    # serves it at http://127.0.0.1:8080
    stet test           # checks the code and runs its tests
    stet prove          # proves its claims
    stet release        # writes the site to site/dist

It's written in Stet, whose pages are experimental, and it has been tried only in Chromium. Running it needs Node 22.15 or later, and some tests need Chromium. A host has to serve index.html for addresses such as /panel/6.

## How to play

- Pick a leaf and write its side, by the keyboard or the keypad. A sum such as `18 - 4` will do.
- The leaves on either side of a seam have equal totals, and so do those along opposite edges of the panel. What a seam bears out is settled, and gilded. Anything else stays in pencil until a seam reaches it, even a guess that happens to be right.
- When no seam has just one blank, write `x` on a leaf, and go on with `x + 3` or `2x - 1`. In time a seam closes and gives an equation. Write the value over `x`, and every leaf that depended on it alone settles. Up to four letters can be in use at once, and one can be written in terms of the others.
- Hint points the way, and makes the move if you ask again. Games are saved in the browser.

## The rules that it keeps

**Proved**

- In every panel, the sides are whole numbers from 1 up, no two are alike, and the two sides of each seam have equal totals. This is checked whenever a panel is made, and the proof is that there's no other way to make one. That the squares leave no gaps, and that the seams are read from them rightly, is only tested.
- Whatever is played, and whatever a saved game holds, a side that's settled is the true one. An amount in ink, such as `2x + 1`, is true as well, for the values that its letters stand for. That a right entry is accepted is only tested.
- A move that's refused changes no mark, and costs no letter.

**Kept by the way it's built, and tested**

- The sketch never uses an unsolved size. The code that draws it is given only the plan of which leaves meet, and the sides that are settled. Tests check that the plan is the same however the panel is stretched, and that neither a letter nor a correct guess moves the sketch. The board that judges your entries doesn't hold the answer either, except in a field that only proofs can read.

**Only tested**

- The first sketch draws no leaf as a square, and at every stage the same leaves meet as in the panel.
- Each settled side brings the seams closer to their true places, taken all together and allowing for scale. One leaf may get worse while the whole gets better. The last side makes the drawing true.
- A panel's grade is the fewest letters with which it can be solved one seam at a time. That's compared with a search of every choice of leaves to name on two of the panels, and the hints finish each panel in the book with just that many letters. A fresh panel's grade is checked each time one is made.
- What the page shows: the sums, equations, measurements and scores, and where the gold and the seams are drawn.

## Choices where the brief is silent

- A whole answer that's penciled in finishes the panel, since only one answer balances every seam. It can beat the grade, and the page says so.
- Every letter that's named counts toward your score, even if it's rubbed out. Undo takes a letter back, but not a hint.
- Amounts have whole-number parts only, so a letter can't be written as half of another.
- An entry can have up to 999 of each letter, and a number up to 99,999. Writing one letter in terms of others is refused if it would take any leaf past that.
- No panel has four leaves meeting at a point, where a sketch couldn't show which seam runs through.
- A fresh panel is made from its grade and number, so its address can be shared. Some share a set of sides, since few panels have sides as small as these.

## The code

| In site/src | What it has |
|-|-|
| rules/ | Panels, amounts, the board, the solver and the grading, with their claims |
| puzzles/ | The pattern book, and fresh panels made from random electrical networks |
| sketch/ | The rough layout, its straightening, and the shapes to draw |
| play/ | A sitting at one panel, its words and keys, and what's saved |
| views/ | The screens, each with its style sheet |
| tests/ | The page tests |

It uses Stet's look, icons, dialogs and shortcuts. It leaves out three parts that might have fitted. extra/zoomable takes the arrow keys and the drags that picking leaves needs, and the smallest leaves have enlarged buttons instead. extra/undo keeps its history in memory, whereas the saved list of moves lets Undo outlast a reload. widgets/toasts would take away a message that has to stay while you work on it.
