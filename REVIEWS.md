# Reviews

## 2027-01-08, at bee1f66
No bug was found.

### What was tried
All of this was done in the built program, on a terminal.
- **The mathematics,** against a separate model, in 36 groups of 12 to 120 elements, a quotient of each, and a quotient of that. Among them were SL(2,5), GL(2,3), A5×C2 and groups that resemble dihedral ones. Every row of each list matched, as did 216 uses of `e`, and the largest proper subgroups, conjugates, cosets, relatives and subgroups above for 199 opened subgroups.
- **Odd text:** tabs, control characters, Unicode spaces and line breaks, a byte order mark, stray commas, `(12)` beside points above 9, and the largest point and the one after it. Each was read as NOTES.md says, or refused.
- **Doing things twice, and going back:** applying, mending and cancelling filters, Backspace, Esc, `q` and `g` inside the dialog in a quotient, clicking behind it, a list with no rows, a refused new group, and 40 quotients down and back.
- **About 100,000 random keys, clicks, pastes and resizes,** on terminals of random sizes. Nothing panicked.
- **Small terminals.** With nearly every filter on in a quotient, a row stayed in view in all 224 mixes of filter and size, from 40 by 12 and 80 by 10 up.
- **Large input.** All 64 elements of a group with 2,825 subgroups, the 119 other than e of D60, and C120 on 19-digit points took under 0.1 s a step. A cycle of 100,000 points was refused in 0.5 s, and 100,000 pasted lines gave S5 in 1.5 s.

### Known gaps, for the owner to decide
README.md or NOTES.md allows each of these. The first three give an answer to a different question with no warning, though the screen does show what was read.
1. **A line break at either end of a paste doesn't separate permutations.** Paste `(1 2)` and then `(1 2 3 4)`, each copied with its line's end. They're multiplied, and give C3 instead of S4. It's easier to meet now that `e` opens on its old text: in S4, ask for `(1 2)`, press `e`, and paste `(3 4)` with a line break before it. There are nine rows, down to H27, where `(1 2), (3 4)` has three, down to H10.
2. **A permutation that's wrapped between its cycles is read as two.** Pasting `(1 2)(3 4)` with a line break in the middle gives C2×C2 instead of C2. In S4's filter, it gives three rows instead of nine.
3. **On a terminal that doesn't mark pastes, only the first line is read.** The lines `(1 2)` and `(1 2 3 4)` give C2, and the rest acts as keys, which opens H1.
4. **A quotient's filter refuses the names that the quotient shows.** Typing one such as `(1 2)H13` gets "Expected a comma before the next permutation." A student who adds that comma is no nearer, and nothing tells her to leave out the `H13`.

## 2027-01-08, at 423130b
No bug was found. This review looked where the one above didn't.

### What was tried
All of this was done in the built program, on a terminal.
- **Types,** in 701 groups of up to 120 elements, each acting on as many points as it has elements. They were the metacyclic groups, the named ones, SL(2,5) and their direct products. A separate check of isomorphism agreed with all 313 names and all 388 blanks. Each group was pasted twice with random generators, gave the same first screen of rows, and opened in about 0.2 s at most.
- **Whether a key acts on the row that's highlighted,** on 120 random walks with clicks, the wheel and Shift-Tab, at six sizes. Enter opened that row all 1,372 times. Going back, or leaving the help, `b` or `g`, returned to it all 3,065 times. Sending a whole walk at once gave the same last screen as sending it a key at a time, in all 106 that were compared.
- **Quotients on small terminals,** where README.md says that only the lists and relatives are tested. One and three quotients below D12, with short and 18-digit points, a subgroup's elements and both sides' cosets read the same at 40 by 12 and 80 by 10 as on a huge terminal. At both sizes, `b` scrolled through all of a g that moves 60 points of 18 digits.
- **The filter on order,** with 23 odd entries, such as `0-`, `+6`, `6,8`, an en dash, a 20-digit number and two pasted lines. Each was read sensibly or refused.
- **The terminal:** Ctrl-Z and `fg` with a half-typed filter, four signals, closing the terminal, no terminal, `NO_COLOR`, three other values of `TERM`, and sizes from 0 by 0 to 1,000 by 300.

### For the owner to decide
The four gaps above are still open, and these are numbered after them.

5. **Alt with a key acts as Esc and then that key, which can throw away what was typed.** Alt-B and Alt-Backspace are the usual keys for going back or deleting a word, and some terminals send Option-Left as Alt-B. This is the price of a deliberate choice, that a key which quickly follows Esc is read by itself, so it isn't counted as a bug. But neither README.md nor NOTES.md mentions it.
   - On the first screen, type `(1 2), (1 2 3 4` and press Alt-B or Alt-Backspace. The program quits with code 0, and the text is gone.
   - In S4/H13, press `a`, then `e`, type `(1 2), (1 3`, and press Alt-Backspace. The field closes and the quotient is left, so both the text and the filter on abelian subgroups are gone.
6. **Gap 3 has a second form, in which the lines are multiplied.** If a terminal doesn't mark pastes and sends a line break as LF, the break is dropped. The lines `(1 2)` and `(1 2 3 4)`, and then Enter, give C3 instead of S4, with no warning. README.md says that pasting lines needs a terminal that marks pastes.
