# Reviews

## 2027-01-09, at bd7063a
No bug was found. Three gaps that README.md or NOTES.md name could hurt a user, and are below. The ticket "Let importers ship, and keep the gem's tip" has since dealt with all three.

### What was tried
All of it went through a caller in another project. The exact checks were written apart from the package's own.
- About 72,000 generated pairs of crystal and gem, of 11 kinds: turned, sheared, squashed, tied, at the limits, and the gem the same as the crystal. Faces, extreme corners, widths, verdicts, clearances, plans, volumes and cutting lists all passed exact checks. 49,000 pairs had a list, 2,900 of them for a gem of over 256 corners, and shuffling and repeating the points changed none.
- About 13,000 timed lists in cones, prisms, needles and lenses of up to 100,000 corners. The slowest for 150 corners in 5,000 took 0.12 s.
- Grids of up to a million points, points in line or repeated, the largest allowance, an empty list of gems, tied gems, and the README's three examples.
- Lists in sharp edges and tips, with the far moves compared against a search of the whole points nearby.

### Gaps
1. **In a sharp, slanted edge, a corner can move much farther than it has to.** The list keeps the allowance and its greatest move is true, but the gem loses its tip for no need. README.md only says that the point "may not be the nearest".
   - The crystal is (0, -1000, -900), (0, 1000, 900), (1000, -1000, -910), (1000, -1000, -888), (1000, 1000, 890) and (1000, 1000, 912), whose edge is about 1°. The gem is (-1000, 0, -1), (0, 10, 9), (0, -10, -9) and (0, 0, 1), and the allowance is 1. The first corner's exact place is (122.49, 990, 891.12). It's listed at (152, 999, 899), **31.8** units away, though (125, 991, 892) keeps the allowance and is **2.8** away.
   - It grows as the edge gets sharper. The crystal is ±(35428455, 89009618, -28672503), (128942045, 55228023, -17994849), (128942044, 55227987, -17994959), (58085135, -122791214, 39350157) and (58085135, -122791249, 39350046). The gem is (-93513590, 33781613, -10677600), ±(4, 9, -3) and (0, 0, -1), and the allowance is 0. The first corner moves **190,033** units, though (-34202957, -85962502, 27690917) is in the crystal and is **3.5** away.
   - The test "a corner in any edge moves no more than a few times as far as it must" only has edges that run along the y axis.
2. **In a thin crystal, the one spare unit can cost nearly the whole gem, with no warning.** Rule 10 allows it, but README.md says "may cost a little". The crystal is a box from (0, 0, 0) to (1000, 1000, 22). The gem is (0, 0, 0), (1000, 0, 0), (0, 1000, 0) and (0, 0, 1), and the allowance is 10. The plan has the size 1,000,000, a gem **1** unit across. The size 980,000,000 at (10, 10, 10) keeps the allowance, and is **980** across. It does so in a box 21 high too, where the answer is "no room". At 23 high the plan is 979 across.
3. **A list for a fine gem in a fine scan takes minutes.** For a round gem of 10,000 corners in a round stone of 1,000,000, the plan took 0.7 s and the list **120 s**. For 40,401 corners in a stone of as many, the list took 12 s. README.md gives the cause, and the ticket's case is fast.

## 2027-01-09, at 6a00381
One bug was found, in shipping a program that imports the package. No wrong answer or panic was found. The same ticket has since fixed the bug.

### Bugs
1. **A program that imports the package, and tests or plans a gem, can't be released.**
   - **Input:** Run `stet new caller tool`, and delete the starter's src/main.tests, src/rules.stet and test/run.sh. In that folder, run `stet add PATH/TO/gemfit stones/gemfit`, as README.md says. Make README.md's first example its src/main.stet, and run `stet release`.
   - **The right answer:** The release is built. SPEC.md asks for "a package that other programs import", and a release is how a Stet program is shipped. The caller has no claims of its own.
   - **What it did:** After about 70 s, it printed this and built nothing.
     ```
     release: FAILED: the claim at deps/stones.gemfit/search/bounds.stet:34 isn't proved.
         contest.stet:147 | rough.sum_error(middle, step, looseness, 2.1 * scale, 2.2 * scale)
       It couldn't prove `is_within(F64(plus), more)` (rough.stet:121).
       28 more claims are held up by this one
     ```
   - The README's other two examples fail too, at plan.stet:85, and so does the caller's `stet prove`. The first example is released if its `Room` is taken out.
   - None of these helped: `--fresh`, `--thorough`, `--no-tests`, running `stet prove deps` first, copying proofs/found/ into the caller, or marking the package `trusted`.
   - These pass, so they don't show it: the package's own `stet prove --thorough`, `stet release` and `stet release demo/main.stet`, and the caller's `stet build`, `stet run` and `stet prove deps`.
   - `stet publish` passes, but prints eight `malformed-claim` errors, in room.stet and search/. It says that programs "will have to prove the claims that they rely on".

### What was tried
All of it went through callers in other projects.
- Releasing and proving a caller, and publishing the package.
- About 17,000 shapes of up to 300,000 points, each made of up to four rings, helices, saddles, bowls, prisms or balls, then sheared, squashed or stretched. Four more had a million points. About 85 million directions were asked: square to each edge, within each corner's cone, and a hair off a face's normal at the largest Ints. Every extreme corner, width and face that was checked was right. The slowest build took 9 s, against 5 s for a ball of as many points.
- About 13,000 pairs of such shapes, 83 of them with a gem of over 16,384 corners. Where a plain scan was affordable, verdicts were compared with one, at shifts that closed in on the border between fitting and not. All matched, and no plan or list panicked.
- About 600 pairs built four ways: with and without AVX-512, as JavaScript and as Wasm. The plans, lists and decimals were the same.
- Shapes of up to 4,900 corners, a Room and a CuttingList as `const`s, and eight tasks that read them at once. All matched those made at run time.
- 147,000 lists in turned cubes, octahedra, tetrahedra and triangular plates. A round gem's corners never moved 1.2 units. With a gem of the crystal's own shape, one list in five for a tetrahedron had a move of 2 or more, up to 2.6, which README.md allows.
