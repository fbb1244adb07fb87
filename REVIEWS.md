# Reviews

## 2027-01-07, at 2b1890f

Three bugs: two on the maps of long routes, and a small one with names. I found no panic, no wrong
turn or count, and no evening route that breaks the rules.

I ran the built program on a pseudo-terminal, and tried:
- Police boxes that are set back, in pairs, straight ahead and across a main road. Gaps in main
  roads. Names with markup, control characters, invisible characters and 300 letters.
- 1,500 small random towns, for panics, and 150 large ones, for counted corners that a shop hides.
  I drew some maps from their SVG with a script that leaves out text. I had no browser.
- Sketch files that are cut short, doubled, linked, or moved or emptied while open. Two windows,
  signals and a closed terminal. A handout that's aimed at the sketch, a link to it or a pipe.
- Both languages, scrolling and each dialog, on a screen of 80 by 24.
- The densest full sheet. An edit takes 0.6 s, and a handout for 20 exits takes 20 to 26 s.

Below, north is up, `:` is a lit lane, `.` a dark one, `=` a lit main road, `k` a police box and `b`
a bakery. `1` is Exit 1, and `S` is the school.

### Bugs

**1. A police box hides a corner that the home card counts.** The bottom lane is 78 squares long.
The side lanes leave it at its 40th and 77th squares. Press `p`.

```
                                                                             1
                                                                             :
                                                                             :
                                        k                                    :
                                        :                                    :
S::::::::::::::::::::::::::::::::::::::::::::::::::::::::::::::::::::::::::::::
```

- The card says "Go straight to the second corner on your left. Then turn left."
- Its map should show two corners on her left. SPEC.md asks for a map and directions that match,
  counts included, and README.md said that "no building hides a corner".
- The map shows one. The police box's disc covers all of the first side lane, right down to the
  route's line. So a child who goes by the map takes the first corner, and one who goes by the words
  takes the second. With the second lane at the 70th square, 0.2 mm of the first is left in print.
  A shop covered nine tenths or more of a counted lane's first two squares on two cards from the
  150 large towns.

**2. A signal hides the marked crossing in its square, on a route of about 45 squares or more.** `G`
is a lit main road with both a signal and a crossing. It has 38 lane squares to its west. Press `p`.

```
                                       =
                                       =
1::::::::::::::::::::::::::::::::::::::G::::S
                                       =
                                       =
```

- The card says "cross the main road at the marked crossing", and is for day and evening.
- Its map should show that crossing. NOTES.md says that a signal alone isn't a marked crossing, and
  the crossing is what makes this route fit for the evening.
- The signal covers all of the stripes. As I drew it, the map is the same, pixel for pixel, as with
  the crossing taken away, when the card says not to use the exit in the evening.

**3. Two shops whose names print alike are taken for different ones.** Name the right-hand bakery
Kobeya. Name the left-hand one by pasting Kobeya with a zero-width space (U+200B) after it, as text
that's copied from a web page may have. Press `p`.

```
        1
 b:    b:
S:::::::::
```

- The home card should say "Go straight to the second corner on your left.", as it does if both
  names are typed. A shop isn't a landmark if she could take another on the stretch for it, and
  headings that differ in this way already count as the same.
- It adds "just after the Kobeya bakery", which is as true of the first corner. Names that differ
  only by a doubled space do the same, though only a file can hold those.

### For the owner to decide

Each of these follows README.md or NOTES.md, but could hurt someone. I saw each one happen.

1. **A child may be sent for help down a dark lane, or over a main road with no crossing.** Both
   home cards say "If you need help on this stretch, the police box is on your right", and no more.
   NOTES.md asks about the main road, but not about the dark lane.

   ```
   S:::::::1        S    1
       .            =======
       k               k
   ```

2. **"The police box" can be two buildings in one step.** Here it's "If you need help on this
   stretch, the police box is on your left. Go straight to the second corner on your left, just
   after the police box." The first of those is at the first corner. NOTES.md has this as an open
   question, but it also has a rule against a landmark with another of its kind on the stretch.

   ```
      k :1
      : :
      :k:
   S::::::::
   ```

3. **A police box that's straight ahead where she turns is never offered as help,** though she walks
   right up to it. It's only the landmark: "Go straight to the bend, with the police box in front of
   you." Nor is one that's two squares away behind a block, which NOTES.md asks about.

   ```
   S::::k
       :
       :
       1
   ```

4. **An evening card can lead through a main road without a word.** A gap of three squares stays
   open, and so does a gap of one between two single squares of main road. Both sketches give "Day
   and evening" and "Walk on until the school is ahead of you", with no warning on the screen.

   ```
       1            1
       :            :
   ===:::===       =:=
       :            :
       S            S
   ```

5. **The handout replaces any web page that begins `<!doctype html>`.** With `--handout index.html`,
   `p` overwrote a page that the program hadn't written.

6. **Closing the terminal while it says NOT SAVED loses the unsaved drawing.** Open one sketch in two
   windows, draw in the first and then in the second, and close the second's terminal. The copy that
   `q` would print has nowhere to go, and no other is kept.

## 2027-01-07, a second look, at b8c8e4b

Three more bugs: two in which route is chosen, and one on the maps of very long routes. The code
hasn't changed since the review above, so its findings stand too.

That review looked mostly at police boxes, files and hidden symbols. I ran the built program on a
pseudo-terminal and in tmux, and tried:
- Whether the routes make sense, on 16,603 cards from 2,000 street grids and 2,000 small, crowded
  towns. Every connected exit got a card, and had an evening way just when it had a way home. No
  map's line left the streets, or crossed main roads more often than its words said.
- 200 runs of 300 random keys. Undo always brought back the first sketch, and the handout was the
  same after quitting and reopening.
- Resizing from 1 by 1 to 300 by 100, a paste outside a dialog, stray keys and Ctrl-C inside one,
  rare kanji in a name, and a sketch in a folder that doesn't exist.
- A route that winds over the whole sheet with a signal in every square, and one of 191 steps. Each
  handout took under a second.

I saw no panic, and lost nothing that was saved. I had no browser, so I measured maps from their SVG.

The sketches are drawn as above, and `#` is a lit main road with a marked crossing. Press `p` in each.

### Bugs

**1. A card sends a child over a main road and straight back, when she needn't cross it at all.**

```
        S
1 : : : :
====#=#====
```

- After "As soon as you're outside, turn left", the card should say "Go straight to the fourth corner
  on your left. Then turn left.", as it does with no crossings. Both doors are north of the road.
  SPEC.md favors few turns, and NOTES.md weighs a turn at about 8, and a thing to count at only 2.
- The "Day and evening" card adds four turns and two crossings of the main road, to save counting
  three corners. Leaving out the sides to keep to, it says:

  2. Go straight to the next marked crossing. Then turn right, cross the main road there, and turn
     left.
  3. Go straight to the next marked crossing. Then turn left, cross the main road there, and turn
     right.
  4. Go straight to the next corner on your left. Then turn left.
- With `1` and `S` swapped, the home card does the same, after dark. Some card did it in 64 of the
  2,000 street grids.
- She can even be sent back over where there's no crossing. Here the "Daytime only" card crosses at
  `#`, and then says "turn left, cross the main road with care". The "Evening" card stays on her own
  pavement, and should be the only card to the school.

  ```
                            S
  1 : : : : : : : : : : : : :
  ========================#====
  ```

**2. An evening card goes right round a block and doubles back, to reach the far side of a main road
that has no crossing.**

```
 S      :::
=====:::: :
 1      :::
```

- There should be one card, "Daytime only. Please don't use this exit in the evening.", and no home
  card, as there is if the ring's east square is erased. NOTES.md says that "nobody doubles back
  except by crossing a main road". Its rule 4 takes a child to the far side only at a marked crossing
  or an underpass, "even if the route runs along that road for a while first".
- There's also an "Evening" card of eight steps. It goes east on the south pavement, makes a full lap
  of the ring to a corner that she has already stood at, and comes back down the same lane to the
  north pavement. The home card does the same, and the screen gives no warning. The lap makes
  nothing safer: it only turns her round. Four of the 2,000 small towns had a route with a lap and
  no crossing.

**3. On a route nearly as wide as the sheet, its own line hides the marked crossing that it takes.**
Use the sketch of the first review's bug 2, with `#` for `G`, 94 lane squares to its west and two to
its east. There's no signal.

- The card says "cross the main road at the marked crossing", so its map should show one.
- The stripes are 14 units long, and the line that's drawn over them is 12.8 wide. That leaves about
  0.02 mm of each end in print. With 60 lane squares, it leaves 0.15 mm.

### For the owner to decide

Each of these follows README.md or NOTES.md, or isn't ruled out by them. I saw each one happen.

1. **One crossing at a junction of main roads is taken to serve every arm.** The "Day and evening"
   card says "cross the main road there, turn right, cross the other one too". If the real junction
   has stripes on just one arm, stamping the junction sends a child over an unmarked one.

   ```
   1    =
   =====#=====
        =   S
   ```

2. **The main road pen lights a lane that was marked dark.** Mark the lane in `1.....S` with `d`, and
   then go over it with `m`. The card is now "Day and evening", and there's a home card.

3. **A corner that's just outside is left out of a count without a word, if she turns first.** Here
   it's "As soon as you're outside, turn right." and "Go straight to the second corner on your left."
   A child who counts the lane opposite the exit turns too soon. Where she walks straight out, such
   a corner does count, and the card says so.

   ```
        S
    : : :
   :::::::
    1
   ```

4. **A long lit lane between two main roads can close an exit for the evening.** She isn't allowed to
   change sides in the lane. So by day she's told to "Cross the main road with care" instead, and the
   card says not to use the exit in the evening.

   ```
    1
   ====::::::::::====
                   S
   ```

5. **Moving an exit can change its number.** With Exits 1, 2 and 3, erase Exit 1. Then erase Exit 3,
   and stamp it one square along. Its cards now say "Exit 1", though the station's sign still says 3.

6. **A name "as it's written on the sign" may repeat the kind of shop.** A bank named Mizuho Bank is
   "the Mizuho Bank bank".
