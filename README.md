# Squares of Gold Leaf

A gilder has covered a panel with square leaves, no two alike. Her sketch shows which leaves meet, but draws them all as misleading rectangles. From one or two given sides you find the rest, and the sketch straightens as you go. There's a pattern book of twenty panels, from Moroń's rectangle of 1925 to Duijvestijn's squared square, and after that as many freshly made ones as you like.

    stet run --watch    # serves it at http://127.0.0.1:8080
    stet test           # checks the code and runs its tests
    stet test --scripts # also drives Chromium, for keyboards and themes
    stet prove          # proves its claims
    stet release        # writes the site to site/dist

It's written in Stet, whose pages are experimental, and it has been tried only in Chromium. Running it needs Node 22.15 or later, and some tests need Chromium. The scripts in site/test need Python 3 too. A host has to serve index.html for addresses such as /panel/6.

## How to play

- Pick a leaf and write its side, by the keyboard or the keypad. A sum such as `18 - 4` will do. It may multiply with `*` or `×`, and divide exactly with `/` or `÷`, from left to right and before adding. `2x` and `2(3)` are single terms.
- The leaves on either side of a seam have equal totals, and so do those along opposite edges of the panel. What a seam bears out is settled, and gilded. Anything else stays in pencil until a seam reaches it, even a guess that happens to be right. Pencil turns red if its seam can't balance, and has a dotted line if that depends on a letter.
- When no seam has just one blank, write `x` on a leaf, and go on with `x + 3` or `2x - 1`. In time a seam closes and gives an equation. Write the value over `x`, or type `x = 6` on any unsolved leaf, and every leaf that depended on it alone settles. Up to four letters can be in use at once, and one can be written in terms of the others.
- The Equations box shows each equation as a gathered line, such as `2x − y = −24`. Pick any two lines and a letter that they share, and the page cancels that letter and adds the result as a line of your own. That's refused if it has no letters, is there already, or is too large to write. Making or rubbing out a line is a move, but counts as neither a hint nor a letter.
- Your lines are rewritten when a letter is solved or written in terms of others. One goes when it has no letters, reads the same as an earlier line, is too large to write, or no longer follows from the seams in ink.
- Once the equations fix a leaf's side, you can write that number over its letters. That gets rid of a letter if it can, and otherwise gilds just that leaf.
- Hint hands in what you've typed and points the way, and makes the move if you ask again. Once the equations fix a letter, it quotes the first line that has just one letter, or else marks two lines to combine, and at most six of those reach such a line. Games are saved in the browser.
- Square up is a switch that draws every settled leaf as a square, all to one scale, and fits the others round them. Each is right to a thousandth of the sheet's width, unless some unsolved leaf is down to its least room, which comes first. The same leaves meet as ever. It changes only the drawing, and isn't a move or a hint. It's off whenever a panel is opened or started over, and a finished panel doesn't offer it.

## The rules that it keeps

**Proved**

The proofs say what's true when the code gives an answer. Except where one says so, they don't rule out a crash or an endless loop. They also stop short of the screen: reading what you type, and showing the result, are only tested.

- In every panel, the leaves are squares with whole sides, and cover it with no gap or overlap.
- A game starts with just its givens, and is told nothing else about the panel but which leaves meet along which seams.
- Whatever is played or saved, a side that's settled is the true one. An amount in ink, such as `2x + 1`, is true as well, for the values that its letters stand for.
- On a leaf that's blank or in pencil, the right number is settled if all the other leaves on one of its seams are. A letter that isn't in use is accepted there, and counted.
- A right entry is never refused as disagreeing with the seams, though it may be refused for another reason.
- If the page finds that the equations fix the side of a leaf in letters, writing that number settles the leaf. Where that gets rid of no letter, the other leaves keep their amounts. That it finds every such side, and gets rid of a letter whenever it can, is only tested.
- `x = 6` writes 6 on the leaf called x, and is refused if there's none.
- A seam is found not to balance only if something that's written on it is wrong. All the pencil on that seam turns red, even a mark that's right. That every such seam is found is only tested.
- Every line in the Equations box follows from the seams that are in ink at that moment, and so is true of the real sides.
- Working out what the equations fix or rule out can't overflow, however large their numbers are. That no other sum overflows is only tested.
- Making or rubbing out a line changes no leaf, no count of letters and nothing in the sketch. Your lines make no difference to whether an entry is accepted, or to what it leaves on the leaves.
- A move fills in no blank leaf but its own. It blanks no other leaf either, unless it rubs out a letter, which takes just the marks that have that letter.
- A move that's refused changes nothing in the game, and no move unsettles a side. Undo and a reload play your saved moves again, and that they're all played is only tested.
- Any amount that a hint works out is true, and so is any value that's found for a letter. That there is a hint, and that Show me writes that amount, is only tested.
- Only settled sides pull on the sketch, each on its own leaf, with Square up on or off. While it's off, the givens alone don't move the sketch. How well the drawing fits those sides is only tested.
- Square up leaves a finished panel as it is. Otherwise it either keeps the seams in their order, or falls back on the plain sketch. That it makes squares at all, and that the same leaves still meet, is only tested.

**Checked each time, with a proof that there's no way round the check**

- When a panel is made: no two sides are alike, no four leaves meet at a point, and the two sides of each seam have equal totals. The seams that the game goes by are just those of the real squares.
- When a side is settled: each unsolved leaf is drawn at least a fortieth of the sheet's width, across and down, provided that the first sketch had that room. The straightening is held back only to keep this room. That the first sketch has it, and that it's measured rightly, is only tested.
- When the sketch is squared up: each unsolved leaf has that same room, or else the plain sketch is drawn. That it never comes to that is only tested.
- When a whole answer in pencil is accepted: the numbers that are settled are those that were penciled. That a right one is accepted is only tested.

**Kept by the compiler**

- The code that draws, in sketch/ and views/, can't itself ask a panel for its sides, ask what a seam gives or a letter stands for, run the solver or play a game. That includes the pattern book's pictures. These limits are in package.stet, and cover only direct calls. puzzles/ reads the sides and play/ runs the solver for hints, and it's only tested that they pass no unsolved size to the sketch.
- The code that turns Square up on and off can't touch your saved moves or count of hints. That the switch does nothing besides is only tested.

**Only tested**

- A plan and its numbering give no size away. They stay the same as the seams of sixty panels are slid about.
- Neither a letter nor a correct guess moves the sketch, and the pattern book pictures it just as it stands.
- The first sketch draws no leaf as a square, and at every stage the same leaves meet as in the panel.
- With Square up off, on the book and over a hundred fresh panels, from one given or two, each settled side brings the seams closer to their true places, taken all together and allowing for scale. One leaf may get worse while the whole gets better, and a side that the drawing fits already makes no difference. Otherwise the drawing stands still only while some leaf has no room to spare, and it never gets further from true. The last side makes the drawing true.
- With it on, on the book and sixty fresh panels, each settled in three orders, the same leaves meet and the panel stays on the sheet. The settled leaves are square and to one scale whenever a slower model finds that the room allows it. Otherwise some unsolved leaf is down to its least room, and they're still nearer to square than in the sketch, taken all together.
- Square up leaves the picked leaf, the picked lines, an entry and Show me alone, is off when it should be, and leaves no trace on the sketch or the pattern book.
- The middle of an unsolved leaf picks that leaf, and the smallest, if it's tiny, can be pressed beyond its edges. That's worked out for every stage of eighty panels on the smallest sheet, with Square up on and off, and tapped through eight games in Chromium.
- A right amount in letters is accepted, and a letter or a leaf in letters can be solved just when the equations fix it. That's compared over 4,000 games with a player who chooses letters at random, and writes one in terms of others. The hints finish from partway through such games.
- How a line is gathered, what combining gives and when it's refused, and which lines stay after a move. That's compared over 1,000 games with a player who does the same algebra by slower means.
- At most six hints reach a line with one letter, whatever lines have been made, and they give up only where schoolbook elimination would pass the limits too.
- With the largest amounts that can be written, right or wrong, nothing crashes, the saved moves open as they were left, and the hints finish. That's tried on 120 random games, over the whole book.
- A game that was saved before there were lines opens as it was left.
- A panel's grade is the fewest letters with which it can be solved one seam at a time. That's compared with a full search on 200 fresh panels, and on the book's with every choice of one or two givens, and the hints finish each panel in the book with just that many. The claim on a fresh panel's grade says only that the generator goes by this grading.
- An address goes on meaning the same panel, with the same givens and numbering. That's pinned for the book, and for the first hundred fresh panels of each grade.
- Which commissions are repeats, and that they're passed over. That's compared with the generator on the first 210 of each grade.
- The keys that make a character in the entry field make it on a leaf too, with Option or AltGr as well, and a shortcut types nothing. That's tried with the events that such keyboards send, and not on real ones.
- Delete in the Equations box changes no leaf, however often it's pressed or held.
- Hint hands in an entry just as moving on does, and the keys work after a dialog as they did before it.
- In a high-contrast theme, light or dark, text that isn't disabled has a contrast of at least 4.5 to 1, and what's picked or marked has the theme's highlight. That's measured with each kind of line and leaf picked, in Chromium's emulation.
- How an entry is read, and what the page shows: the sums, equations, measurements and scores, and where the gold and the seams are drawn.

## Choices where the brief is silent

- Square up leaves a number in pencil out, right or wrong, until a seam settles it. Its ticket asks for every plain number, but the brief says that the sketch never uses an unsolved size, and that comes first. A wrong guess often couldn't be drawn at all with the same leaves meeting.
- Square up moves the sketch's lines as little as it can, and spreads the squeeze among the unsolved leaves. It takes them down to their least room before it lets a square be out. It also keeps two leaves that meet in touch along at least 1, at the squares' scale.
- The switch comes just after the sketch, so Tab reaches it from the picked leaf, and Space or Enter flips it. A click on it leaves the focus where it was. Each tab has its own switch, so Start over in another tab doesn't turn it off.
- A settled side that the drawing already fits needn't move it. To pull further, the sketch would have to work out unsolved sizes.
- A whole answer that's penciled in finishes the panel, since only one answer balances every seam. It can beat the grade, and the page says so.
- On a leaf, H is the key for a hint, and Shift+H types an h. A dead key types `^`, whichever accent it has, since the browser tells that only to a field. So the entry is refused, and isn't read without it.
- Moving on hands in what's typed. If that's refused, the page drops it and says why. Undo and a reload drop a half-typed entry, even if it's a line that Undo takes back.
- Hint hands in an entry as picking another leaf does, and is for the position that results. If the entry is refused, the notice gives the reason and then the hint. If it finishes the panel, no hint is counted. Show me makes its own move, in place of anything typed since, but leaves that alone if it makes a line.
- Every letter that's named counts toward your score, even if it's rubbed out. Undo takes a letter back, but not a hint. Start over forgets both.
- Amounts have whole-number parts only, so a letter can't be written as half of another. A right amount in letters that needs fractions, or goes past the limits below, is refused with the reason.
- An entry can have up to 300 characters, 999 of each letter, and a number up to 99,999. Writing one letter in terms of others is refused if it would take any leaf past that. A leaf's true side isn't refused for size or for fractions.
- The limits hold at each step of an entry's arithmetic, and each division has to be exact, so `1/2*30` is refused. They hold for a line of yours once it's gathered, and not for a seam's line. The page's own working on the equations has no limit.
- A seam whose equation only repeats the others has no line. The notice quotes a seam's equation ungathered.
- Picking a third line lets the first go, and picking a line again lets it go. A move or another leaf clears the picks. A seam's new line is brought into view, as yours is.
- Delete on a line of yours rubs out that line, and anywhere else in the Equations box it does nothing. Once a line is rubbed out, Delete leaves the leaves alone, even after Undo, until you go to one or make another move.
- A hint takes the shortest way that it finds to a line with one letter. It tries every order of getting rid of letters from the seams' lines, skipping the lines that you've made already, and any two lines that finish in one step. If all of those pass the limits, it says "Work it out", though a longer way round might exist. That has been seen only after amounts that were made outlandish on purpose.
- No panel has four leaves meeting at a point, where a sketch couldn't show which seam runs through.
- An unsolved leaf that would be drawn under a fortieth of the sheet's width is widened to that, and the rest straightens round it. The pull is cut short only where widening might take the drawing further from true, for all that the settled sides can tell. Settled leaves get no such room.
- A leaf's button is at least 20 pixels each way, but can't be pressed over the middle of another leaf that's unsolved. Where buttons overlap, a tiny unsolved leaf comes first, and then the smaller one.
- A fresh panel is made from its grade and number, so its address can be shared.
- A commission is a repeat if it has the same set of sides as a panel in the book, or as a lower-numbered commission of its own grade. Among numbers 1 to 200, Next panel, the pattern book's card and the home page pass over a repeat, unless it's unfinished and has saved moves. From 201 on, only finished panels are passed over, so repeats come back, and most commissions there are repeats. Every address opens its own panel, repeat or not.
- All progress is saved in one slot, so if its text is damaged, all of it is set aside without a word. The page itself doesn't write such text.
- Tests are enough for a grade's being the fewest letters, and for accepting right amounts in letters. Neither is to be proved.
- However How to play is closed, the keys work as they did before it opened. If it was opened from the keyboard, they go back to the sketch.

## The code

| In site/src | What it has |
|-|-|
| rules/ | Panels, amounts, the board, the lines and how to combine them, the solver and the grading, with their claims |
| puzzles/ | The pattern book, fresh panels made from random electrical networks, and which of those are repeats |
| sketch/ | The rough layout, its straightening and squaring up, the room for unsolved leaves, the shapes to draw, and where each leaf can be pressed |
| play/ | A sitting at one panel, its words and keys, and what's saved |
| views/ | The screens, each with its style sheet |
| tests/ | The page tests |

It uses Stet's look and its switch, icons, dialogs and shortcuts. It leaves out three parts that might have fitted. extra/zoomable takes the arrow keys and the drags that picking leaves needs, and the smallest leaves have enlarged buttons instead. extra/undo keeps its history in memory, whereas the saved list of moves lets Undo outlast a reload. widgets/toasts would take away a message that has to stay while you work on it.
