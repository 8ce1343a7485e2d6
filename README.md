# Small Group Explorer

A full-screen terminal program for exploring a small finite group. Give it a few permutations, and it generates their group, of up to 120 elements, and lists every subgroup. You can filter those, descend through them or climb back up, and open their conjugates, relatives, cosets and quotients.

    stet build
    tmp/main

Type permutations as cycles, with commas between them, or press Down to pick an example. It looks best on a terminal of at least 80 by 24. On a short one, Tab swaps a subgroup's lists for its elements, and its relatives for the subgroups above it. The mouse is on, so most terminals need Shift held down to select and copy text.

You can also paste permutations one to a line, all at once or a line at a time, and the field shows a comma between them. Spare commas after a permutation are ignored. Cycles side by side on one line are still multiplied. Pasting lines has two limits:
- A permutation that was wrapped between two cycles is read as two, unless you delete the comma.
- On a terminal that doesn't mark pastes (bracketed paste), a CR is Enter. An LF, or Ctrl-J, is a line break on any terminal.

In the fields for permutations and for orders, Alt-B and Alt-F move back and forward by a word, and Alt-Backspace and Alt-D delete the word before and after the cursor. They do nothing elsewhere, and Alt with any other letter or digit does nothing at all. A terminal sends Alt as Esc and then the key, so a key that follows Esc within an instant may be read as Alt with that key.

## A first walk
1. Type `(1 2), (1 2 3 4)` and press Enter. This is S4, which has 30 subgroups.
2. Press `n` to keep the four normal ones. Press Down and Enter to open A4.
3. Press Enter to descend to the first of its largest proper subgroups, C2×C2.
4. Press `c` for its six cosets, and then `/` for the quotient that they form. That's S3, and you can explore it in the same way.

| Key | What it does |
|-|-|
| Up, Down, Page Up, Page Down, Home, End | Move or scroll |
| Tab | Go to the next panel |
| Enter | Open the selected subgroup |
| Esc or Backspace | Go back |
| `n` `a` `c` `m` `s` | In the list, keep the normal, abelian, cyclic, maximal or Sylow subgroups. A second press keeps the others, and a third keeps both |
| `o` | In the list, filter by order, as in `6`, `4-12`, `4-` or `-12` |
| `e` | In the list, keep the subgroups that contain some permutations |
| `x` | In the list, clear the filters |
| `b` | In a subgroup's conjugates, show the selected one's "By" element in full |
| `c` | In a subgroup, show its left and right cosets |
| `r` | In a subgroup, show its relatives and the smallest subgroups above it |
| `/` | In a normal subgroup or its cosets, open the quotient |
| `g`, `?`, `q` | Choose another group, get help, or quit |

## Which subgroups contain these?
In the list, `e` asks for permutations, typed or pasted as for a new group, and keeps the subgroups that contain all of them. With no other filter on, the last row is the subgroup that they generate.

In S5, ask for `(1 2 3 4 5)`, and five subgroups are left. Press `e` again, add `, (2 5)(3 4)`, and press Enter. The last row is now H32, a D5.
- Esc leaves the filter as it was, and entering nothing turns it off.
- A permutation that isn't in the group is refused, and the text stays in the field to be mended.
- Inside a quotient, type permutations of the first group. Each stands for its coset, so in S4/H13 both `(1 2)` and `(3 4)` ask for (1 2)H13. If you type the `H13` too, you're told to leave it out.

## Relatives, and the way up
In an opened subgroup H, `r` shows two lists. Tab changes lists, and Enter opens the selected subgroup.
- **Relatives** has H's normalizer, centralizer, center, commutator, core and normal closure, and explains the one that's selected. For a derived series, open the commutator and press `r` again.
- **The smallest subgroups above** are those that have H among their largest proper subgroups. Each row says whether H is normal in that subgroup. Everywhere else, "normal" still means normal in the whole group.

Inside a quotient, all of this is worked out in the quotient. The page also says where H comes from: `J2 = H2/H13` means that the members of J2's cosets make up H2, and that H13 was divided out.

## What's proved
The proofs cover what the program works out, from your permutations once they've been read to what each page holds. They don't rule out a panic, and they leave out two things, which are only tested:
- **What you type.** That's reading cycles and ranges of orders, and that each key takes the right step, on the row that you selected.
- **What's drawn.** That's the order of the list's rows, how names are written, and that a screen shows the right ones for a subgroup's generators and elements.

These hold for the group that you start with.
- The group has all the products of your permutations, once each, and nothing else. It's refused just when there are more than 120.
- Its multiplication table agrees with applying its permutations in turn.

These hold for every group and quotient that the program builds.
- Each subgroup is listed exactly once. They're numbered from the largest down, and number 1 is the whole group.
- A subgroup's generators produce exactly its elements, and its order is how many of those there are. An element's order is its least power that's the identity.
- A subgroup is labeled normal just when it has no conjugate but itself, and just then does it have a quotient.
- It's labeled abelian just when its elements commute, cyclic just when one element generates it, maximal just when the whole group is the only one above it, and Sylow just when its order is the highest power of a prime that divides the group's.
- A filter keeps exactly the subgroups that have the size, properties and elements that it asks for. With only the `e` filter on, the last one kept is the subgroup that those elements generate.
- The `e` filter accepts permutations just when all of them are in the group that you started with. It then asks for exactly those, or in a quotient for their cosets.
- Opening that filter's field, cancelling it or having its text refused changes neither the filter, the selected row nor the group. Refused text stays in the field.
- A subgroup's page holds all of its largest proper subgroups and conjugates, once each, and no others. Each conjugate's "By" element gives that conjugate.
- Its page of cosets holds each of the group's elements in exactly one left coset and one right coset.
- Its page of relatives holds its normalizer, centralizer, center and commutator, exactly as they're defined. The core there is the largest normal subgroup inside it, and the normal closure is the smallest normal subgroup that contains it.
- That page also holds the smallest subgroups above it, once each, in the order of their numbers, and no others. Each is marked yes just when it's inside the normalizer.
- Each of those pages, and each quotient, is made from the group that you're in, and the pages that led there are kept.
- A quotient's elements are the cosets, and its table agrees with multiplying any of their members.

## What's only checked or tested
Each multiplication table is checked against the laws of a group when it's built, and the proofs rely on that check.

These are only tested:
- **Reading and writing cycles,** on examples and against a separate plain model.
- **Refusals.** On small terminals, the reason stays in view however long the cycle or the number is. A name that's copied from a quotient's rows into its field is refused as a name, whatever else is wrong. The search for a cycle's first repeated point is proved, but not the message that names it.
- **The filter on elements, from the keys to the screen.** In random groups, their quotients and quotients of those, tests ask for random permutations, and compare the rows and the line of filters with the model. In S4, they mix it with the other filters, and with text that's refused or cancelled. Which permutation a refusal names is tested on examples.
- **Pasted lines.** Random permutations, pasted one to a line with every kind of line break, give the same screen as typing them with commas. They do so in both fields when they're cut anywhere and pasted in pieces, or sent as keys with LF between them.
- **What the screens say.** Tests read the list, the subgroups' pages, their relatives and the cosets off the screen, and compare them with the model. That includes the names of elements and cosets, types such as D4, which subgroup one in a quotient comes from, and that no subgroup could have fewer generators. They visit every subgroup of 14 sample groups, among them Q8, three other dicyclic groups, SL(2,3), SL(2,5) and S5. For the samples of up to 24 elements, they also visit every quotient, and every quotient of those. They visit a few such pages of random groups, made from swaps of six points or from a sample's elements.
- **That an opened subgroup's lists can be read at 80 by 24,** and that each row opens the subgroup that it names, mainly on the symmetries of polygons with up to 60 corners.
- **That small terminals hide nothing.** From 40 by 12 or 80 by 10 up, tests bring each row, element and coset of random groups into view, and read in full what a subgroup's rows cut short. In quotients, they only read a subgroup's lists and its page of relatives. On that page, each role, name and yes or no has to be whole, and at 80 by 24 so do all six relatives, apart from their generators.
- **Where long elements break.** On those terminals, tests follow each element and coset's name through its lines, in quotients too, for polygons whose points have up to 19 digits. Nothing may be lost or out of order, or split where it needn't be.
- **The trail at the top,** on random walks and at random widths.
- **Alt.** Tests press it with every letter, digit and Backspace, in each field and on each kind of page. The four keys for words have to work in the fields, and nothing else may change the screen.
- **The keys,** including that the filter is the one that the student's keys asked for, and that going back returns to the same panel and row.
