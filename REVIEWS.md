# Reviews

## 2027-01-09, at 1ead48f

### Bugs

**1. Right entries within the limits make the page panic, and it panics again on each reload.** It takes four letters and several large amounts, so few players will meet it. On /panel/3, write these in order:

| Leaf | Entry |
|-|-|
| 6 | `x` |
| 5 | `y` |
| 4 | `z` |
| 7 | `w` |
| 8 | `366x-646y+110z+471w+4037` |
| 9 | `635y+841z+913w-800x-16771` |
| 1 | `834w+20711-209x-872y-860z` |
| 10 | `431x+696w+14791-993y-513z` |

- Right: the game goes on, with its Equations box. Each amount is true, and README.md allows 999 of each letter and a number up to 99,999. A refusal with a reason would do too.
- Seen: the last entry is inked and saved, the page panics with an overflow, and the Equations box vanishes. After a reload there's just the sketch and "Something went wrong", with no notice, keypad, Undo or Start over until a leaf is picked. Ctrl+Z gets the game back.
- Random games with up to 400 of a letter didn't panic, and nor did writing just what the seams give.

**2. A `÷` or `×` that's typed with Option or AltGr is dropped without a word, and the digits run together.** On /panel/1, click Leaf 2, type `45÷3` with Option+/ for the `÷`, as on a Mac, and press Enter.

- Right: Leaf 2 is gilded at 15, as it is if the same keys are typed in the entry field. README.md says that an entry can be written by the keyboard and can divide with `÷`, and How to play says to type straight onto the leaf.
- Seen: 453 is penciled in red, with "That doesn't balance: 453 ≠ 7 + 8." `3×5` with Ctrl+Alt held for the `×`, which is how Windows can report AltGr, becomes `35`. These were key events sent to Chromium, and not a real Mac or Windows keyboard.

### For the owner to decide

- **Should Square up square a number in pencil?** The ticket says every plain number, and README.md leaves pencil out because of SPEC.md. On panel 1 with the switch on, a right 18 on Leaf 1 is drawn 277 by 217, beside a 7 that's 294 by 294.
- **Should the page say when saved progress can't be read?** With the end of the saved text cut off, every panel shows as untouched, and nothing says why. README.md names this. The old text is kept under `gold-leaf.unread`, but the page never offers it.
- **Should Enter write the entry after a click on the Backspace button?** Type `155` on Leaf 2 of panel 1, click that button, and press Enter. It deletes again and leaves `1`, whereas Enter after a keypad key writes the entry.
- **Should the keypad write at the caret?** With `78` in the field and the caret between the digits, its `+` gives `78+`.

### Tried, with nothing else found

- Some 9,000 random games of letters, wrong guesses, rubbing out, substitutions and combined lines, each then finished by the hints. Another 11,000 named letters anywhere and wrote what the seams give, half of them with outsize pencil.
- Square up at every stage of the book in 100 random orders, and of 400 fresh panels in 8. The same leaves met, each unsolved leaf had its room, and the squares were right unless some leaf was at its least room.
- In Chromium at 390 pixels wide, each unsolved leaf was the one under a finger at its middle, with the switch on and off, as the hints played 44 panels.
- In Chromium: the keys after each tool and dialog, odd entries and addresses, 149 nested brackets, two tabs on one panel, Back while Start over is asking, reloads, and full storage, which the page reports.
