# Reviews

## 2027-01-07, at 2b1890f

Three bugs: two on the maps of long routes, and a small one with names. I found no panic, no wrong
turn or count, and no evening route that breaks the rules.

I ran the built program on a pseudo-terminal, and tried:
- Police boxes that are set back, in pairs, straight ahead and across a main road. Gaps in main
  roads. Names with markup, control characters, invisible characters and 300 letters.
- 1,500 small random towns, for panics, and 150 large ones, for counted corners that a shop hides.
  I drew some maps from their SVG with a script that leaves out text. I had no browser.
- Sketch files that are cut short, doubled, linked, or moved or emptied while open. Two windows,
  signals and a closed terminal. A handout that's aimed at the sketch, a link to it or a pipe.
- Both languages, scrolling and each dialog, on a screen of 80 by 24.
- The densest full sheet. An edit takes 0.6 s, and a handout for 20 exits takes 20 to 26 s.

Below, north is up, `:` is a lit lane, `.` a dark one, `=` a lit main road, `k` a police box and `b`
a bakery. `1` is Exit 1, and `S` is the school.

### Bugs

**1. A police box hides a corner that the home card counts.** The bottom lane is 78 squares long.
The side lanes leave it at its 40th and 77th squares. Press `p`.

```
                                                                             1
                                                                             :
                                                                             :
                                        k                                    :
                                        :                                    :
S::::::::::::::::::::::::::::::::::::::::::::::::::::::::::::::::::::::::::::::
```

- The card says "Go straight to the second corner on your left. Then turn left."
- Its map should show two corners on her left. SPEC.md asks for a map and directions that match,
  counts included, and README.md said that "no building hides a corner".
- The map shows one. The police box's disc covers all of the first side lane, right down to the
  route's line. So a child who goes by the map takes the first corner, and one who goes by the words
  takes the second. With the second lane at the 70th square, 0.2 mm of the first is left in print.
  A shop covered nine tenths or more of a counted lane's first two squares on two cards from the
  150 large towns.

**2. A signal hides the marked crossing in its square, on a route of about 45 squares or more.** `G`
is a lit main road with both a signal and a crossing. It has 38 lane squares to its west. Press `p`.

```
                                       =
                                       =
1::::::::::::::::::::::::::::::::::::::G::::S
                                       =
                                       =
```

- The card says "cross the main road at the marked crossing", and is for day and evening.
- Its map should show that crossing. NOTES.md says that a signal alone isn't a marked crossing, and
  the crossing is what makes this route fit for the evening.
- The signal covers all of the stripes. As I drew it, the map is the same, pixel for pixel, as with
  the crossing taken away, when the card says not to use the exit in the evening.

**3. Two shops whose names print alike are taken for different ones.** Name the right-hand bakery
Kobeya. Name the left-hand one by pasting Kobeya with a zero-width space (U+200B) after it, as text
that's copied from a web page may have. Press `p`.

```
        1
 b:    b:
S:::::::::
```

- The home card should say "Go straight to the second corner on your left.", as it does if both
  names are typed. A shop isn't a landmark if she could take another on the stretch for it, and
  headings that differ in this way already count as the same.
- It adds "just after the Kobeya bakery", which is as true of the first corner. Names that differ
  only by a doubled space do the same, though only a file can hold those.

### For the owner to decide

Each of these follows README.md or NOTES.md, but could hurt someone. I saw each one happen.

1. **A child may be sent for help down a dark lane, or over a main road with no crossing.** Both
   home cards say "If you need help on this stretch, the police box is on your right", and no more.
   NOTES.md asks about the main road, but not about the dark lane.

   ```
   S:::::::1        S    1
       .            =======
       k               k
   ```

2. **"The police box" can be two buildings in one step.** Here it's "If you need help on this
   stretch, the police box is on your left. Go straight to the second corner on your left, just
   after the police box." The first of those is at the first corner. NOTES.md has this as an open
   question, but it also has a rule against a landmark with another of its kind on the stretch.

   ```
      k :1
      : :
      :k:
   S::::::::
   ```

3. **A police box that's straight ahead where she turns is never offered as help,** though she walks
   right up to it. It's only the landmark: "Go straight to the bend, with the police box in front of
   you." Nor is one that's two squares away behind a block, which NOTES.md asks about.

   ```
   S::::k
       :
       :
       1
   ```

4. **An evening card can lead through a main road without a word.** A gap of three squares stays
   open, and so does a gap of one between two single squares of main road. Both sketches give "Day
   and evening" and "Walk on until the school is ahead of you", with no warning on the screen.

   ```
       1            1
       :            :
   ===:::===       =:=
       :            :
       S            S
   ```

5. **The handout replaces any web page that begins `<!doctype html>`.** With `--handout index.html`,
   `p` overwrote a page that the program hadn't written.

6. **Closing the terminal while it says NOT SAVED loses the unsaved drawing.** Open one sketch in two
   windows, draw in the first and then in the second, and close the second's terminal. The copy that
   `q` would print has nowhere to go, and no other is kept.
