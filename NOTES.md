# Notes

## Open questions about the spec
There are none.

## Rules that must always hold
1. My group is all the combinations of the permutations that I gave, and nothing else.
2. Each subgroup appears exactly once, however many ways it can be generated.
3. The generators shown produce exactly the elements listed.
4. A subgroup is labeled normal just when it has no conjugate but itself, and only then can I open its quotient.
5. Opening a subgroup shows all of its largest proper subgroups and all of its conjugates, once each, and no others.
6. Each element is in exactly one coset, and a quotient combines cosets as their elements combine.
7. A filter hides no subgroup that matches it, and shows none that doesn't.
8. Pasting permutations one to a line gives the same group as typing them with commas between them. Text gives the same group or filter whether I paste it whole or in pieces, one after another.
9. Wrapping never drops, repeats or reorders any part of an element, and I can bring all of it into view on the small terminals that are named below.
10. Each relative is exactly the subgroup that its definition gives, in the group that I'm in.
11. K is listed above H just when H is one of K's largest proper subgroups, and its row says yes just when H's normalizer contains K.
12. With only the filter on elements on, the last row is exactly the subgroup that my permutations generate, in the group that I'm in.
13. Text that's refused or cancelled changes neither my filter nor my group.
14. Alt with a letter, a digit or Backspace never quits, closes a field or leaves a page.

## Other rules
- A group may have up to 120 elements. A larger one is refused, and never cut short.
- A subgroup's "largest proper subgroups" are its maximal ones: those with nothing between them and it. They can differ in size, as A4, D4 and S3 do in S4.
- Normal means normal in the whole group, however far the student has descended, and conjugates, cosets, quotients and the other labels refer to it too. Inside a quotient, the whole group is that quotient. The one exception is the yes or no beside a subgroup above H, which says whether H is normal in that subgroup, and changes nothing else.
- Permutations are applied from right to left, so (1 2)(2 3) is (1 2 3). The identity is written e, and `()` is read as that too.
- Points are numbered from 1, up to the largest 64-bit integer. Spaces or commas separate them.
- Spare commas after a permutation are ignored, as in `(1 2),` and `(1 2), , (3 4)`. A comma before the first permutation, or a doubled one inside a cycle, is refused.
- (123) means (1 2 3) if no cycle in the input separates its points. Otherwise it's refused as ambiguous.
- In a paste, a line break (LF, CR or CRLF) between a `)` or `e` and a following `(` or `e` separates two permutations, if only blanks and more line breaks lie between them. The field shows one comma and one space for that whole gap, and for such a gap that runs from a `)` or `e` to the end of the paste. Any other line break is a blank, as it is inside a cycle or beside a comma.
- A line break at the start of a paste counts as it would if the text before the cursor had been pasted with it, so blanks before the cursor are part of its gap. The text after the cursor makes no difference.
- In both fields for permutations, an LF that arrives as a key (Ctrl-J) acts as a paste of one line break. A CR that arrives as a key is Enter.
- For Alt-B, Alt-F, Alt-Backspace and Alt-D, a word is a run of letters and digits, so each point is one. Any brackets, commas and blanks between it and the cursor are passed over, or deleted with it. Alt with a punctuation mark or Enter does nothing.
- A cycle that repeats a point is refused with the reason first: "Point 7 is repeated in the cycle (1 7 2 7)." It names the first point that's met a second time, reading from the left. The other refusals quote at most 30 digits of a number, and then an ellipsis, so that their reasons stay in view.
- Refused input stays in the field to be mended, and the old group stays until a new one is accepted.
- Subgroups are named H1, H2 and so on, from the largest down, and include the whole group and the trivial one. Their names don't depend on which generators were typed. Each further quotient takes the next letter of H, J, L, M and N, and then starts again.
- A subgroup is shown with as few generators as it can have, so H1's may differ from those that were typed. The trivial subgroup shows the identity.
- A row that's too long for its list ends in an ellipsis. An opened subgroup shows its generators and elements in full.
- Among a subgroup's generators and elements, and on the cosets page, an element that needs several lines breaks between cycles. Only a cycle that's too long for a line is split, and then between points, unless one number is itself too long. A comma or a subgroup's name goes on to the next line if that keeps a cycle whole.
- An element's later lines start two columns further in than its first. A coset's long name breaks in the same way, and its later lines start six columns in, past all the lines of its members.
- A subgroup is the first of its own conjugates. Beside each conjugate is an element g that gives it as gHg⁻¹.
- From 80 columns up, the largest proper subgroups always show their names, orders and types in full. A long g is cut short to leave room for those, and `b` shows all of it.
- Every row and element can be brought into view on a terminal of at least 40 by 12, or 80 by 10, unless a long chain of quotients fills it with the group's name. Where an opened subgroup's elements and lists would have fewer than ten rows between them, only the part that has the focus is shown. If its summary would leave the lists no row, it's cut short until the elements have the focus.
- A subgroup H has six relatives, always in this order, where G is the whole group. One subgroup may fill several roles, and it may be H itself.
  - The normalizer is every g in G for which gHg⁻¹ is H.
  - The centralizer is every g in G that commutes with all of H.
  - The center is every element of H that commutes with all of H.
  - The commutator is generated by every aba⁻¹b⁻¹, for a and b in H.
  - The core is the largest subgroup of H that's normal in G.
  - The normal closure is the smallest subgroup that contains H and is normal in G.
- The page of relatives opens on the normalizer, and explains the selected role while that list has the focus, or else the yes or no. Enter opens any row's subgroup, even H itself.
- The smallest subgroups above H come in the order of the list of all subgroups. For the whole group, the page says that nothing is above it.
- Inside a quotient, the page of relatives says where H comes from, as in `J2 = H2/H13`: the members of J2's cosets make up H2, and H13 was divided out. That goes back just one quotient, and can't be opened.
- At 80 by 24, all six relatives are in view together, and only generators are cut short. On the small terminals above, a row's role, name and yes or no are never cut short. Where the two lists and the explanation would have fewer than 15 rows between them, only the list that has the focus is shown.
- A coset is named after its member that moves the fewest points, with ties going to the lowest cycles.
- Filters apply to the list of all subgroups. An opened subgroup's lists and those on its page of relatives are never filtered, and a quotient starts with no filter.
- The filter on elements reads its permutations, typed or pasted, as a new group's are read, and refuses them for the same reasons. Text that can be read is refused if a permutation isn't in the group, as in "Not in this group: (1 2).", which names the first such one. Only a whole permutation has to be in the group, and not each of its cycles.
- Inside a quotient, however deep, a permutation in that filter stands for the coset that it falls in. So any permutation of the first group is accepted there, and a coset's name, such as (1 2)H13, isn't. In a quotient's field, text that has H, J, L, M or N directly followed by a digit is refused with "Leave out the subgroup's name, and type only the permutation.", before any other reason.
- That filter's field opens on the text that's in force, as it was typed, with the cursor at its end. Enter selects the first row, and turns the filter off if the field is blank. Esc leaves the filter and the row as they were.
- The line of filters shows those permutations in the order given, repeats included, each written in the usual way, as in `[contains (1 2), (3 4)]`. It shows permutations in a quotient too. If that doesn't fit on one row with the other filters, it takes a row of its own, and is cut short only if it's too long for that.
- A trail that doesn't fit starts with `… › `, and shows as many of its last steps as fit whole. If even the last one doesn't fit that way, it shows `…` and as much of that step's end as fits.
- Going back returns to the panel and the row that the student left, with her filter. A panel of elements starts from its top again.
- The trivial subgroup isn't labeled Sylow.
- Dn has order 2n. Abelian, dihedral and dicyclic groups are named, as are A4, S4, A5, S5, F20 and SL(2,3). Any other has a blank type.
- The mouse is on.
- A paste may be of any size, though a huge one can take seconds and hundreds of megabytes.
- Nothing is saved. The exit code is 0 after quitting, 130 after Ctrl-C, and 1 if there's no terminal.
