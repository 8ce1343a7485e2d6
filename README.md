# Small Group Explorer

This is a full-screen terminal program for students who want to explore a small finite group before proving things about it. You give it a few permutations, and it generates their group, of up to 120 elements, and lists every subgroup. You can filter those, descend through them or climb back up, and open their conjugates, relatives, cosets and quotients.

## A first walk
Build the program and start it, on a terminal of at least 80 by 24 if you can.

    stet build
    tmp/main

1. Type `(1 2), (1 2 3 4)` and press Enter. This is S4, which has 30 subgroups.
2. Press `n` to keep the four normal ones. The list now begins like this:

       ╭ 4 of 30 subgroups ───────────────────────────────────────────────────────────╮
       │Name Order Type  Properties            Generators                             │
       │H1      24 S4    normal                (1 2), (1 3 4)                         │
       │H2      12 A4    normal maximal        (1 2 3), (1 2 4)                       │
       │H13      4 C2×C2 normal abelian        (1 2)(3 4), (1 3)(2 4)                 │
       │H30      1 C1    normal abelian cyclic e                                      │

3. Press Down and Enter to open A4.
4. Press Enter to descend to the first of its largest proper subgroups, C2×C2.
5. Press `c` for its six cosets, and then `/` for the quotient that they form. That's S3, and you can explore it in the same way.
6. Press `q` to quit, or `g` to choose another group. There you can type your own permutations, or press Down to pick an example.

## The keys
| Key | What it does |
|-|-|
| Up, Down, Page Up, Page Down, Home, End | Move or scroll |
| Tab, Shift-Tab | Go to the next panel, or the one before. On a short terminal, that also brings it into view |
| Enter | Open the selected subgroup |
| Esc or Backspace | Go back |
| `n` `a` `c` `m` `s` | In the list, keep the normal, abelian, cyclic, maximal or Sylow subgroups. A second press keeps the others, and a third keeps both |
| `o` | In the list, filter by order, as in `6`, `4-12`, `4-` or `-12` |
| `e` | In the list, keep the subgroups that contain some permutations |
| `x` | In the list, clear the filters |
| `b` | In a subgroup's conjugates, show the selected one's "By" element in full |
| `c` | In a subgroup, show its left and right cosets |
| `r` | In a subgroup, show its relatives and the smallest subgroups above it |
| `/` | In a normal subgroup or its cosets, open the quotient |
| `g`, `?`, `q` | Choose another group, get help, or quit |

The mouse is on, so most terminals need Shift held down to select and copy text.

## Which subgroups contain these?
In the list, `e` asks for permutations, and keeps the subgroups that contain all of them. With no other filter on, the last row is the subgroup that they generate. Entering nothing turns the filter off, and Esc leaves it as it was.

For example, start with `(1 2), (1 2 3 4 5)`, which is S5. Ask for `(1 2 3 4 5)`, and five subgroups are left. Press `e` again, add `, (2 5)(3 4)`, and press Enter. The last row is now H32, a D5.

Inside a quotient, type permutations of the first group. Each stands for its coset, so in S4/H13 both `(1 2)` and `(3 4)` ask for (1 2)H13.

## Relatives, and the way up
In an opened subgroup H, `r` shows two lists.
- **Relatives** has H's normalizer, centralizer, center, commutator, core and normal closure, and explains the one that's selected. For a derived series, open the commutator and press `r` again.
- **The smallest subgroups above** are those that have H among their largest proper subgroups. Each row says whether H is normal in that subgroup. Everywhere else, "normal" means normal in the whole group.

Inside a quotient, all of this is worked out in the quotient. The page also says where H comes from: `J2 = H2/H13` means that the members of J2's cosets make up H2, and that H13 was divided out.

## Typing and pasting
Write permutations as cycles, with commas between them. Cycles that are side by side are multiplied from right to left, so (1 2)(2 3) is (1 2 3). The identity is `e`. If your text is refused, the program says why, and leaves it in the field for you to mend.

You can also paste permutations one to a line, all at once or a line at a time, and the field shows commas between them. That has two limits:
- A permutation that was wrapped between two cycles is read as two, unless you delete the comma.
- On a terminal that doesn't mark pastes (bracketed paste), a CR is Enter. An LF, or Ctrl-J, is a line break on any terminal.

In any field, Alt-B and Alt-F move back and forward by a word, and Alt-Backspace and Alt-D delete the word before and after the cursor. A terminal sends Alt as Esc and then the key, so a key that follows Esc within an instant may be read as Alt with that key.

## What's proved
The proofs cover what the program works out, from your permutations once they've been read to what each page holds. They don't rule out a panic. They rely on each multiplication table obeying the laws of a group, which is checked whenever one is built.

These hold for the group that you start with.
- The group has all the products of your permutations, once each, and nothing else. It's refused just when there are more than 120.
- Its multiplication table agrees with applying its permutations in turn.

These hold for every group and quotient that the program builds.
- Each subgroup is listed exactly once. They're numbered from the largest down, and number 1 is the whole group.
- A subgroup's generators produce exactly its elements, and its order is how many of those there are. An element's order is its least power that's the identity.
- A subgroup is labeled normal just when it has no conjugate but itself, and just then does it have a quotient.
- It's labeled abelian just when its elements commute, cyclic just when one element generates it, maximal just when the whole group is the only one above it, and Sylow just when its order is the highest power of a prime that divides the group's.
- A filter keeps exactly the subgroups that have the size, properties and elements that it asks for. With only the `e` filter on, the last one kept is the subgroup that those elements generate.
- The `e` filter accepts permutations just when all of them are in the group that you started with. It then asks for exactly those, or in a quotient for their cosets.
- Opening that filter's field, cancelling it or having its text refused changes neither the filter, the selected row nor the group. Refused text stays in the field.
- A subgroup's page holds all of its largest proper subgroups and conjugates, once each, and no others. Each conjugate's "By" element gives that conjugate.
- Its page of cosets holds each of the group's elements in exactly one left coset and one right coset.
- Its page of relatives holds its normalizer, centralizer, center and commutator, exactly as they're defined. The core there is the largest normal subgroup inside it, and the normal closure is the smallest normal subgroup that contains it.
- That page also holds the smallest subgroups above it, once each, in the order of their numbers, and no others. Each is marked yes just when it's inside the normalizer.
- Each of those pages, and each quotient, is made from the group that you're in, and the pages that led there are kept.
- A quotient's elements are the cosets, and its table agrees with multiplying any of their members.

## What's only tested
- **What you type** is only tested. That's how cycles, pasted lines and ranges of orders are read, what a refusal says, and that each key takes the right step, on the row that you selected.
- **What's drawn** is only tested. That's the order of the list's rows, how names are written, and that a screen shows the right ones for a subgroup's generators and elements. It's also how lines break, and that small terminals hide nothing, though in a quotient only some of the screens are tried at those sizes.
- **Three of the answers** are only tested. They are a subgroup's type, such as D4, that it couldn't have fewer generators, and which subgroup one in a quotient comes from.

The main tests read the screens as a student would, for sample groups, random groups and their quotients, and compare them with a separate plain model of the mathematics. To run all the proofs and tests, use these two commands.

    stet prove --thorough
    stet test --thorough --scripts

NOTES.md has the finer rules, and AGENTS.md says where things are in the code.
