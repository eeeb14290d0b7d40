# Squares of Gold Leaf

This is a puzzle that you play in a web page. A gilder has covered a panel with square leaves, no two alike. Her sketch shows which leaves meet, but draws them all as misleading rectangles. From one or two given sides you find the rest, and the sketch straightens as you go. There's a pattern book of twenty panels, and after that as many fresh ones, called commissions, as you like.

## Run it

You need Stet, and Node 22.15 or later. Run this command, and open http://127.0.0.1:8080/panel/1.

    stet run --watch

Stet's pages are experimental, and this one has been tried only in Chromium.

## Solve a panel

A seam is a straight line along which leaves meet. Every leaf is really a square, so the sides of the leaves on one side of a seam add up to the same total as those on the other.

Panel 1 starts with a 7 and an 8 in gold. One leaf lies along the top of them both, so click it, type `7+8` and press Enter. The page says "The seam balances: 15 = 7 + 8.", and gilds the leaf. Go on in the same way:

| Click the leaf that's | Type | Its side is |
|-|-|-|
| under the 7, and left of the 8 | `8-7` | 1 |
| under the 1 and the 8 | `1+8` | 9 |
| left of the 1 and the 9 | `1+9` | 10 |
| over the 10, and left of the 7 | `10+1-7` | 4 |
| left of the 4 and the 10 | `4+10` | 14 |
| over the 14 and the 4 | `14+4` | 18 |

The page now says "Flawlessly gilded", and that the panel measures 33 × 32.

From panel 6 on, there comes a point where no seam has just one blank. Write `x` on a leaf, and go on with amounts such as `x + 3`, until a seam closes and gives an equation. Solve it, and write the value over `x`. If you're stuck, click Hint.

## What's proved, and what's only tested

A proof says what's true when the code gives an answer. Unless it says so, it doesn't rule out a crash or an endless loop. Reading what you type, and showing the result, are only tested. Where something is checked each time, it's proved that there's no way round the check. A rule that isn't named here isn't proved.

**Panels**

- It's proved that the leaves are squares with whole sides, and cover the panel with no gap or overlap. A game starts with just its givens, and is told nothing else but which leaves meet along which seams.
- Each time a panel is made, it's checked that no two sides are alike, that no four leaves meet at a point, that each seam balances, and that the game's seams are just those of the real squares.
- It's only tested that the plan and its numbering give no size away, as the seams of sixty panels are slid about. Addresses are pinned for the book and the first hundred commissions of each grade, and repeats are compared with the generator on the first 210.
- Grades are only tested, and aren't to be proved. They're compared with a full search on 200 commissions, and on the book with every choice of one or two givens. The hints finish each panel in the book with just that many letters. The claim on a commission's grade says only that the generator goes by this grading.

**Moves**

- It's proved that a settled side is the true one, whatever is played or saved. So is an amount in ink, such as `2x + 1`, for the values that its letters stand for. No move unsettles a side, and a refused move changes nothing in the game.
- It's proved that a move fills in no blank leaf but its own. It blanks no other leaf either, unless it rubs out a letter, which takes just the marks that have that letter.
- It's proved that, on a leaf that's blank or in pencil, the right number is settled if all the other leaves on one of its seams are, and a free letter is accepted and counted. `x = 6` writes 6 on the leaf called x, and is refused if there's none.
- It's proved that a right entry is never refused as disagreeing with the seams, though it may be for another reason. A seam is found not to balance only if something on it is wrong. That every such seam is found is only tested.
- It's proved that, if the page finds that the equations fix a leaf in letters, writing that number settles it. Where that gets rid of no letter, the other leaves keep their amounts.
- It's only tested, and isn't to be proved, that a right amount in letters is accepted. It's also only tested that a letter or a leaf can be solved just when the equations fix it, and that this gets rid of a letter whenever it can. A model player checks these over 4,000 random games.
- Each time a whole answer in pencil is accepted, it's checked that the settled numbers are the penciled ones. That a right one is accepted is only tested.
- It's proved that a move is the same once it's been put in its saved form and taken out again. The saved text is only tested, and so is that Undo and a reload play all of its moves, even in an older saved game.

**Lines and hints**

- It's proved that every line follows from the seams that are in ink at that moment, and so is true of the real sides. Making or rubbing out a line changes no leaf, no count of letters and nothing in the sketch. Your lines make no difference to whether an entry is accepted, or to what it leaves on the leaves.
- It's only tested how lines are gathered, combined, refused and dropped, over 1,000 games with a model player who does the algebra by slower means.
- It's proved that working out what the equations fix or rule out can't overflow. Other sums are only tested: in 120 random games with the largest amounts, right and wrong, nothing crashes, the saved moves open and the hints finish.
- It's proved that any amount that a hint works out is true, and so is any value that's found for a letter. It's only tested that there is a hint, that Show me writes that amount, and that the hints finish from partway through a game. So is the bound of six hints, and that they give up only where schoolbook elimination would pass the limits too.

**The drawing**

- It's proved that only settled sides pull on the drawing, each on its own leaf, and that the givens alone don't move the plain sketch. Square up leaves a finished panel as it is, and otherwise either keeps the seams in their order or falls back on the plain sketch.
- The compiler keeps the code in sketch/ and views/ from asking a panel for its sides, asking what a seam gives or a letter stands for, running the solver or playing a game. Those limits, in package.stet, cover only direct calls, so it's only tested that puzzles/ and play/ pass no unsolved size to the sketch. The compiler also keeps the code that flips Square up away from what's saved. That the switch does nothing besides is only tested.
- Each time the sketch is straightened, it's checked that the unsolved leaves keep their least room, provided that the first sketch had it, and it's held back only for that. A squared-up drawing is checked for the same room, or else the plain sketch is drawn. It's only tested that the first sketch has the room, that it's measured rightly, and that Square up never falls back.
- How well the drawing fits is only tested, and so is that the same leaves meet at every stage. The straightening is measured on the book and over a hundred commissions, from one given or two. Square up is compared with a slower model on the book and sixty commissions, each settled in three orders.

**The screen and the keys**

- All of this is only tested, including the sums, scores and measurements that are shown. Taps are worked out for every stage of eighty panels on the smallest sheet, with Square up on and off, and made through eight games. Touch screens, keyboards with Option or AltGr, and high-contrast themes are emulated in Chromium, and haven't been tried on real devices.

## The rules

### Panels and scores

- A panel's grade is the fewest letters with which it can be solved one seam at a time. Every letter that you name counts toward your score, even if it's rubbed out.
- No panel has four leaves meeting at a point, where a sketch couldn't show which seam runs through.
- An address goes on meaning the same panel, with the same givens and numbering. A commission is made from its grade and number, so its address can be shared.
- A commission is a repeat if it has the same set of sides as a panel in the book, or as a lower-numbered commission of its grade. Up to No. 200, Next panel, the pattern book's card and the home page pass over a repeat, unless it's unfinished and has saved moves. From 201 on they pass over only finished panels, and most commissions there are repeats. A repeat's own address still opens it.

### Entries

- You can write by the keyboard or the keypad. An entry may add, subtract, multiply with `*` or `×`, and divide with `/` or `÷`. It multiplies and divides from left to right, before adding, and `2x` and `2(3)` are single terms.
- An entry can have up to 300 characters, 999 of each letter, and a number up to 99,999. These limits hold at each step of its arithmetic, and each division has to be exact, so `1/2*30` is refused.
- Opposite edges of the panel have equal totals, like the two sides of a seam. What a seam bears out goes into ink, and a number in ink is settled and gilded. Anything else stays in pencil until a seam reaches it, even a right guess.
- If a seam can't balance, all the pencil on it turns red, even a mark that's right. Pencil has a dotted line if that depends on a letter.
- A whole answer in pencil finishes the panel, since only one answer balances every seam. It can beat the grade, and the page says so.
- Moving on hands in what's typed. If that's refused, the page drops it and says why.

### Letters

- Up to four letters can be in use at once, and one can be written in terms of the others.
- To solve a letter, write its value on its leaf, or type `x = 6` on any unsolved leaf. Every leaf that depended on it alone then settles.
- Once the equations fix a leaf's side, you can write that number over its letters. That gets rid of a letter if it can, and otherwise gilds just that leaf.
- A right amount in letters is refused, with the reason, if it needs a fraction of a letter or would take any leaf past the limits. A leaf's true side is never refused for either.

### Lines

- The Equations box shows each seam's equation as a gathered line, such as `2x − y = −24`, unless it only repeats the others. The notice quotes it ungathered. A new line, a seam's or yours, is brought into view.
- Pick two lines and a letter that they share, and the page cancels that letter and adds the result as a line of your own. That's refused if it has no letters, is there already, or is past the limits once it's gathered. A seam's line, and the page's own working, have no limits.
- Picking a third line lets the first go, and picking a line again lets it go. A move or another leaf clears the picks.
- Making or rubbing out a line is a move, but counts as neither a hint nor a letter.
- Your lines are rewritten when a letter is solved or written in terms of others. One goes when it has no letters, reads the same as an earlier line, is past the limits, or no longer follows from the seams in ink.

### Hints

- Hint first hands in what's typed, as moving on does, and is for the position that results. If the entry is refused, the notice gives the reason and then the hint. If it finishes the panel, no hint is counted.
- A hint points the way, and Show me then makes its move. That takes the place of anything typed since, unless it makes a line.
- Once the equations fix a letter, a hint quotes the first line that has just one letter, or else marks two lines to combine. At most six of those reach such a line, whatever lines you've made.
- It takes the shortest way that it finds. It tries every order of getting rid of letters from the seams' lines, skipping those that you've made already, and any two lines that finish in one step. If all of those pass the limits, it says "Work it out", though a longer way might exist. That has been seen only with amounts made outlandish on purpose.

### The sketch

- The first sketch draws no leaf as a square, and at every stage the same leaves meet as in the panel. Neither a letter nor a right guess moves it, and the pattern book pictures it just as it stands.
- Each settled side brings the seams closer to their true places, taken all together and allowing for scale, though one leaf may get worse. The drawing never gets further from true, and the last side makes it true. A side that it already fits needn't move it, since pulling further would mean working out unsolved sizes.
- An unsolved leaf has a least room of a fortieth of the sheet's width, across and down, and the rest straightens round it. Settled leaves get no such room. The pull is cut short only where widening a leaf might take the drawing further from true, for all that the settled sides can tell. It then stands still only while some leaf has no room to spare.

### Square up

- This switch draws every settled leaf as a square, all to one scale, and fits the others round them on the sheet. It leaves out a number in pencil, right or wrong, since the sketch never uses an unsolved size, and a wrong guess often couldn't be drawn at all.
- It moves the seams as little as it can, and spreads the squeeze among the unsolved leaves. Two leaves that meet stay in touch along at least 1, at the squares' scale.
- Each square is right to a thousandth of the sheet's width, whenever the least room allows. Otherwise the room comes first: some unsolved leaf is down to it, and the squares are still truer than in the sketch, taken all together.
- It isn't a move or a hint. It leaves the picked leaf and lines, an entry and Show me alone, and leaves no trace on the plain sketch or the pattern book.
- It's off whenever a panel is opened or started over, and a finished panel doesn't offer it. Each tab has its own, so Start over in another tab doesn't turn it off.
- Tab reaches it from the picked leaf, and Space or Enter flips it. A click on it leaves the focus where it was.

### Keys, taps and colors

- The keys that make a character in the entry field make it on a leaf too, with Option or AltGr as well, and a shortcut types nothing. On a leaf, H asks for a hint, and Shift+H types an h. A dead key there types `^`, since only a field is told its accent, so the entry is refused and isn't read without it.
- Delete on a line of yours rubs out that line, and anywhere else in the Equations box it does nothing, even if it's held. Once a line is rubbed out, Delete leaves the leaves alone, even after Undo, until you go to one or make another move.
- However a dialog is closed, the keys work as they did before. If How to play was opened from the keyboard, they go back to the sketch.
- A leaf's button is at least 20 pixels each way, so a tiny leaf can be pressed beyond its edges, but the middle of an unsolved leaf always picks that leaf. Where buttons overlap, a tiny unsolved leaf comes first, and then the smaller one.
- In a high-contrast theme, light or dark, text that isn't disabled has a contrast of at least 4.5 to 1, and what's picked or marked has the theme's highlight.

### Saving and Undo

- Games are saved in the browser, all in one slot. If its text is damaged, all of it is set aside without a word. The page itself doesn't write such text.
- Undo takes back a letter from your score, but not a hint. Start over forgets both.
- Undo and a reload drop a half-typed entry, even if it's a line that Undo takes back.

## The code

    stet test           # checks the code and runs its tests, some of them in Chromium
    stet test --scripts # also tries keyboards and themes, which needs Python 3
    stet prove          # proves its claims
    stet release        # writes the site to site/dist

A host has to serve index.html for addresses such as /panel/6.

| In site/src | What it has |
|-|-|
| rules/ | Panels, amounts, the board, moves, the lines, the solver and the grading, with their claims |
| puzzles/ | The pattern book, commissions made from random electrical networks, and which of those are repeats |
| sketch/ | The rough layout, its straightening and squaring up, the room for unsolved leaves, the shapes to draw, and where each leaf can be pressed |
| play/ | A sitting at one panel, its words and keys, and what's saved |
| views/ | The screens, each with its style sheet |
| tests/ | The page tests |

It uses Stet's look and its switch, icons, dialogs and shortcuts. It leaves out three parts that might have fitted. extra/zoomable takes the arrow keys and the drags that picking leaves needs, and the smallest leaves have enlarged buttons instead. extra/undo keeps its history in memory, whereas the saved list of moves lets Undo outlast a reload. widgets/toasts would take away a message that has to stay while you work on it.
