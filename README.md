# Small Group Explorer

A full-screen terminal program for exploring a small finite group. Give it a few permutations, and it generates their group, of up to 120 elements, and lists every subgroup. You can filter those, descend through them, and open their conjugates, cosets and quotients.

    stet build
    tmp/main

Type permutations as cycles, with commas between them, or press Down to pick an example. It looks best on a terminal of at least 80 by 24.

## A first walk
1. Type `(1 2), (1 2 3 4)` and press Enter. This is S4, which has 30 subgroups.
2. Press `n` to keep the four normal ones. Press Down and Enter to open A4.
3. Press Enter to descend to the first of its largest proper subgroups, C2×C2.
4. Press `c` for its six cosets, and then `/` for the quotient that they form. That's S3, and you can explore it in the same way.

| Key | What it does |
|-|-|
| Up, Down, Page Up, Page Down, Home, End | Move or scroll |
| Tab | Go to the next panel |
| Enter | Open the selected subgroup |
| Esc or Backspace | Go back |
| `n` `a` `c` `m` `s` | In the list, keep the normal, abelian, cyclic, maximal or Sylow subgroups. A second press keeps the others, and a third keeps both |
| `o` | In the list, filter by order, as in `6`, `4-12`, `4-` or `-12` |
| `x` | In the list, clear the filters |
| `c` | In a subgroup, show its left and right cosets |
| `/` | In a normal subgroup or its cosets, open the quotient |
| `g`, `?`, `q` | Choose another group, get help, or quit |

## What's proved
These hold for every group and quotient that the program builds.
- Each subgroup is listed exactly once.
- A subgroup's generators produce exactly its elements.
- A subgroup is labeled normal just when it has no conjugate but itself, and just then does it have a quotient.
- Its lists of largest proper subgroups and of conjugates have all of those, once each, and no others.
- Each element is in exactly one left coset and one right coset.
- The group's multiplication table agrees with applying its permutations in turn. A quotient's agrees with multiplying any members of its cosets.
- A filter keeps exactly the subgroups whose listed order and labels match it.

The proofs are about the answers that are returned. They don't rule out a panic.

## What's only checked or tested
Each multiplication table is checked against the laws of a group when it's built, and the proofs rely on that check.

These are only tested:
- Reading and writing cycles, and that the group has just the combinations of the permutations that were typed. That is compared with a separate plain model on random groups, as are the subgroups, conjugates, cosets and quotients.
- The orders, the labels other than normal, and names such as D4, on groups whose answers are well known.
- The keys, the links between screens, and that the screens show what was worked out.
