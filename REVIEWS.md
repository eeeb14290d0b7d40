# Reviews

## 2027-01-09, at 1ead48f

### Bugs

**1. Right entries within the limits make the page panic, and it panics again on each reload.** It takes four letters and several large amounts, so few players will meet it. On /panel/3, write these in order:

| Leaf | Entry |
|-|-|
| 6 | `x` |
| 5 | `y` |
| 4 | `z` |
| 7 | `w` |
| 8 | `366x-646y+110z+471w+4037` |
| 9 | `635y+841z+913w-800x-16771` |
| 1 | `834w+20711-209x-872y-860z` |
| 10 | `431x+696w+14791-993y-513z` |

- Right: the game goes on, with its Equations box. Each amount is true, and README.md allows 999 of each letter and a number up to 99,999. A refusal with a reason would do too.
- Seen: the last entry is inked and saved, the page panics with an overflow, and the Equations box vanishes. After a reload there's just the sketch and "Something went wrong", with no notice, keypad, Undo or Start over until a leaf is picked. Ctrl+Z gets the game back.
- Random games with up to 400 of a letter didn't panic, and nor did writing just what the seams give.

**2. A `÷` or `×` that's typed with Option or AltGr is dropped without a word, and the digits run together.** On /panel/1, click Leaf 2, type `45÷3` with Option+/ for the `÷`, as on a Mac, and press Enter.

- Right: Leaf 2 is gilded at 15, as it is if the same keys are typed in the entry field. README.md says that an entry can be written by the keyboard and can divide with `÷`, and How to play says to type straight onto the leaf.
- Seen: 453 is penciled in red, with "That doesn't balance: 453 ≠ 7 + 8." `3×5` with Ctrl+Alt held for the `×`, which is how Windows can report AltGr, becomes `35`. These were key events sent to Chromium, and not a real Mac or Windows keyboard.

### For the owner to decide

- **Should Square up square a number in pencil?** The ticket says every plain number, and README.md leaves pencil out because of SPEC.md. On panel 1 with the switch on, a right 18 on Leaf 1 is drawn 277 by 217, beside a 7 that's 294 by 294.
- **Should the page say when saved progress can't be read?** With the end of the saved text cut off, every panel shows as untouched, and nothing says why. README.md names this. The old text is kept under `gold-leaf.unread`, but the page never offers it.
- **Should Enter write the entry after a click on the Backspace button?** Type `155` on Leaf 2 of panel 1, click that button, and press Enter. It deletes again and leaves `1`, whereas Enter after a keypad key writes the entry.
- **Should the keypad write at the caret?** With `78` in the field and the caret between the digits, its `+` gives `78+`.

### Tried, with nothing else found

- Some 9,000 random games of letters, wrong guesses, rubbing out, substitutions and combined lines, each then finished by the hints. Another 11,000 named letters anywhere and wrote what the seams give, half of them with outsize pencil.
- Square up at every stage of the book in 100 random orders, and of 400 fresh panels in 8. The same leaves met, each unsolved leaf had its room, and the squares were right unless some leaf was at its least room.
- In Chromium at 390 pixels wide, each unsolved leaf was the one under a finger at its middle, with the switch on and off, as the hints played 44 panels.
- In Chromium: the keys after each tool and dialog, odd entries and addresses, 149 nested brackets, two tabs on one panel, Back while Start over is asking, reloads, and full storage, which the page reports.

## 2027-01-09, at 2b71d7a

This looked where the review above didn't, mostly at the released page in Chromium. The code hasn't changed since, so that review's two bugs are still open.

### Bugs

**1. On a small phone that's held sideways, a tap in the middle of a thin leaf picks its neighbor.** Open /panel/3 on a touch screen of 667 by 375. Write `15` on Leaf 5 and `11` on Leaf 4, switch Square up on, and write `4` on Leaf 7. Then tap the middle of Leaf 6, the sliver under the left end of the 11, and write `7`.

- Right: Leaf 6 is picked and gilded at 7, since 7 + 4 = 11. The ticket says that the places to click go with the drawing, and README.md that the smallest leaves have enlarged buttons.
- Seen: Leaf 8 is picked, and gets the 7 in pencil, with "No seam bears that out yet". Before the 4 was written, 12 of 15 taps spread over Leaf 6 picked Leaf 8, and only those near its top picked Leaf 6.
- It's the same at 640 by 360, and with a mouse at 640 by 400, which is a window of 1280 by 800 zoomed to 200%. The sheet is 181 to 223 pixels wide at these sizes, and long amounts on neighboring leaves can be drawn over each other too.
- In random games it also happened with the switch off, on /fresh/gilder/39 at 667 by 375, and upright with it on, on /fresh/journeyman/63 at 360 by 640. Panel 3's tap is right at 390 by 750 and 844 by 390. The taps were emulated, and not made on a real phone.

**2. In a high-contrast theme, a line in the Equations box can't be read while it's picked.** Turn on forced colors, as a Windows contrast theme does. Open /panel/20, make 20 hinted moves, and press Hint.

- Right: the two lines that the hint marks, `2x + 6y − 3z = 72` and `5x + y − 3z = 0`, can be read as the third can. Picking lines is how a player combines them.
- Seen: in the light theme they're white on white, so each is an empty box. In the dark one they're black on nearly black, as is the `=` of the marked row under "This leaf's seams". This was Chromium's emulation of forced colors, and not Windows itself.

### For the owner to decide

- **Should a commission count as a repeat if another grade has its sides?** README.md compares only within a grade. Of the 34 Journeyman commissions that are offered up to No. 200, 33 have the sides of an Apprentice one that's offered, so a player who works up through the grades has seen their answers. Journeyman 2 has the sides of Apprentice 5.
- **Should the pattern book say "Newly drawn, without end"?** README.md says that repeats come back from No. 201. Beyond the book's, the first 3,000 commissions have just 34 sets of sides for Apprentice, 36 for Journeyman, 115 for Gilder and 40 for Master. No Apprentice one from 201 to 3,000 is new.
- **Should a second Delete in the Equations box reach the sketch?** On panel 20, make 22 hinted moves, click Solve for x, click the first of your two lines, and press Delete twice. The first rubs out that line. The second rubs out x, which blanks 14 leaves and empties the box. The notice says so, and Undo brings it back.
- **Should Ctrl+Z in the entry field take back a move?** On panel 1, write `15` on Leaf 2, pick Leaf 8, type `12` in the field, and press Ctrl+Z to correct it. That takes the gold off Leaf 2 as well as dropping the `12`, and there's no Redo.

### Tried, with nothing else found

- Some 1,100 random games through the page, on the book and about 480 commissions, at three phone sizes, half of them with Square up on. A separate checker worked out some 69,000 of the sums and lines that the page showed, and all were right. So were the finished panels' shapes and measurements, and nothing overflowed sideways.
- 1,200 commissions opened in the page, the slowest in about 0.1 s, and 12,000 were made natively with no panic. The tests of addresses and repeats pass as JavaScript too. With 150 lines of one's own, a move or a hint took under 20 ms.
- Back and Forward between panels, Back to a page whose game had since moved on, storage that's blocked, which the page reports, Enter held on Hint, typing after a click on the margin, and Backspace over `÷` and an emoji.
