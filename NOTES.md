# Notes

## Open questions about the spec
There are none.

## Rules that must always hold
1. My group is all the combinations of the permutations that I gave, and nothing else.
2. Each subgroup appears exactly once, however many ways it can be generated.
3. The generators shown produce exactly the elements listed.
4. A subgroup is labeled normal just when it has no conjugate but itself, and only then can I open its quotient.
5. Opening a subgroup shows all of its largest proper subgroups and all of its conjugates, once each, and no others.
6. Each element is in exactly one coset, and a quotient combines cosets as their elements combine.
7. A filter hides no subgroup that matches it, and shows none that doesn't.
8. Pasting permutations one to a line gives the same group as typing them with commas between them. Text gives the same group or filter whether I paste it whole or in pieces, one after another.
9. Wrapping never drops, repeats or reorders any part of an element. I can bring every row and all of every element into view on a terminal of at least 40 by 12, or 80 by 10, unless a long chain of quotients fills it with the group's name.
10. Each relative is exactly the subgroup that its definition gives, in the group that I'm in.
11. K is listed above H just when H is one of K's largest proper subgroups, and its row says yes just when H's normalizer contains K.
12. With only the filter on elements on, the last row is exactly the subgroup that my permutations generate, in the group that I'm in.
13. Text that's refused or cancelled changes neither my filter nor my group.
14. Alt with a letter, a digit or Backspace never quits, closes a field or leaves a page.

## Other rules
### Reading what's typed
- Points are numbered from 1, up to the largest 64-bit integer, and spaces or commas separate them. (123) means (1 2 3) if no cycle in the input separates its points, and is otherwise refused as ambiguous. `()` is the identity.
- Spare commas after a permutation are ignored, as in `(1 2),` and `(1 2), , (3 4)`. A comma before the first permutation, or a doubled one inside a cycle, is refused.
- In a field for permutations, a pasted line break (LF, CR or CRLF) is read with the blanks and line breaks around it, including blanks before the cursor. That whole gap becomes one comma and one space if it follows a `)` or `e`, and either comes before a `(` or `e` or ends the paste. Any other line break is a blank, and the text after the cursor makes no difference. An LF that arrives as a key acts as a paste of one line break. In the field for orders, a pasted line break never becomes a comma.
- A paste may be of any size, though a huge one can take seconds and hundreds of megabytes.
- For the Alt keys, a word is a run of letters and digits, so each point is one. Any brackets, commas and blanks between it and the cursor are passed over, or deleted with it. Those four keys do nothing outside a field, and Alt with any other character, or with Enter, does nothing at all.
- A cycle that repeats a point is refused with the reason first: "Point 7 is repeated in the cycle (1 7 2 7)." It names the first point that's met a second time, reading from the left. The other refusals quote at most 30 digits of a number, and then an ellipsis, so that their reasons stay in view.
- A refusal is shown until the text is entered again or the field is closed.

### Groups and their names
- A subgroup's "largest proper subgroups" are its maximal ones: those with nothing between them and it. They can differ in size, as A4, D4 and S3 do in S4.
- Conjugates, cosets, quotients and labels refer to the whole group, however far the student has descended. Inside a quotient, the whole group is that quotient. The trivial subgroup isn't labeled Sylow.
- Subgroups are named H1, H2 and so on, and include the whole group and the trivial one. Their names don't depend on which generators were typed. Each further quotient takes the next letter of H, J, L, M and N, and then starts again.
- A subgroup is shown with as few generators as it can have, so H1's may differ from those that were typed. The trivial subgroup shows the identity.
- Dn has order 2n. Abelian, dihedral and dicyclic groups are named, as are A4, S4, A5, S5, F20 and SL(2,3). Any other has a blank type.
- A subgroup is the first of its own conjugates. Beside each conjugate is an element g that gives it as gHg⁻¹.
- A coset is named after its member that moves the fewest points, with ties going to the lowest cycles.

### Relatives
- A subgroup H always has its six relatives in the order that README.md gives. The normalizer and centralizer are taken in the whole group, and the center and commutator in H. One subgroup may fill several roles, and it may be H itself.
- The page opens on the normalizer. While the list of those above has the focus, it explains their yes or no, and for the whole group it says that nothing is above it. Enter opens any row's subgroup, even H itself.
- Where H comes from goes back just one quotient, and can't be opened.

### Filters
- Filters apply only to the list of all subgroups, and a quotient starts with none.
- The filter on elements reads and refuses permutations as a new group's field does. It also refuses the first one that isn't in the group, as in "Not in this group: (1 2)." Only a whole permutation has to be in the group, and not each of its cycles.
- In a quotient, however deep, that filter refuses text that has H, J, L, M or N directly followed by a digit, before any other reason. It says "Leave out the subgroup's name, and type only the permutation."
- The field for elements opens on the text that's in force, as it was typed, with the cursor at its end. The field for orders opens empty. In both, Enter selects the first row, a blank turns just that filter off, and Esc keeps the row.
- The line of filters shows the permutations in the order given, repeats included, each written in the usual way, as in `[contains (1 2), (3 4)]`, even in a quotient. If that doesn't fit on one row with the other filters, it takes a row of its own, and is cut short only if it's too long for that.

### Fitting the screen
- A row that's too long for its list ends in an ellipsis, and an opened subgroup shows its generators and elements in full. On the terminals of rule 9, a role, name or yes or no on the page of relatives is never cut short. From 80 columns up, nor are the names, orders and types of the largest proper subgroups, and a long "By" element gives way to them. At 80 by 24, all six relatives are in view together, and only their generators are cut short.
- On a short terminal, only the part that has the focus is shown. That's when a subgroup's elements and lists would have fewer than ten rows between them, or the two lists and the explanation on its page of relatives would have fewer than 15. If a subgroup's summary would leave its lists no row, it's cut short until the elements have the focus.
- Among a subgroup's generators and elements, and on the cosets page, a long element or coset's name breaks between cycles. Only a cycle that's too long for a line is split, and then between points, unless one number is itself too long. A comma or a subgroup's name goes on to the next line if that keeps a cycle whole. An element's later lines start two columns further in than its first, and those of a coset's name start six columns in, past all the lines of its members.
- A trail that doesn't fit starts with `… › `, and shows as many of its last steps as fit whole. If even the last one doesn't fit that way, it shows `…` and as much of that step's end as fits.

### Leaving
- Going back returns to the panel and the row that the student left, with her filter. A panel of elements starts from its top again.
- Nothing is saved. The exit code is 0 after quitting, 130 after Ctrl-C, and 1 if there's no terminal.
