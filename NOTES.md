# Notes

## Open questions about the spec
- **How many is "about a hundred"?** Taken as 120, so that all the rearrangements of five points fit. A larger group is refused, and never cut short.
- **What are a subgroup's "largest proper subgroups"?** Taken as its maximal subgroups: those with nothing between them and it. They can differ in size, as A4, D4 and S3 do in S4. If only the biggest were listed, a descent would miss some subgroups.
- **Normal in what?** Conjugates, cosets, quotients and labels refer to the whole group, however far the student has descended. Inside a quotient, the whole group is that quotient.

## Rules that must always hold
1. My group is all the combinations of the permutations that I gave, and nothing else.
2. Each subgroup appears exactly once, however many ways it can be generated.
3. The generators shown produce exactly the elements listed.
4. A subgroup is labeled normal just when it has no conjugate but itself, and only then can I open its quotient.
5. Opening a subgroup shows all of its largest proper subgroups and all of its conjugates, once each, and no others.
6. Each element is in exactly one coset, and a quotient combines cosets as their elements combine.
7. A filter hides no subgroup that matches it, and shows none that doesn't.
