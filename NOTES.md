# Notes

## Rules that must always hold

### Routes
1. An evening route never takes a child down a dark street. It takes her to the far side of a main
   road only at a marked crossing or an underpass, even if it runs along that road for a while
   first. Every way home is an evening route.
2. Nobody is sent over a main road and back when her own pavement would do. A route may cross and
   come back in order to turn round, but only if there's no other way.

### Directions
3. Left and right are the walker's own, whichever way she's heading on the map. If she's told "the
   second corner" or "the third signal" and counts them, she stops at the right place.
4. A marked crossing is never called an underpass, nor an underpass a marked crossing.
5. Nobody is told to look for a shop or a police box that's hidden behind a block.
6. A police box that's pointed out is really there, no more than two squares from that step's
   stretch, and the child can reach it without a dark street or crossing a main road. No route
   changes in order to point one out.

### Cards
7. A card says "Daytime only" if, and only if, its route takes a dark street or crosses a main road
   where there's no crossing or underpass.
8. A child who follows a home card from the school's door goes in at the very exit that it names.
9. Cards from different exits never share a heading. That includes home cards.
10. Nobody is told to use another exit unless the handout has cards for using it in the evening, both
    there and home.
11. A card's map shows the whole route, every shop and police box that the directions name, what
    each step counts, and each marked crossing that it takes.

### Files
12. Nothing that was saved is lost or overwritten by mistake. Writing a handout never destroys a
    sketch, whether it's the open one or another.

## Other rules

### Sketching
- The sheet is 100 squares each way, with north at the top. It has no scale, so directions give no
  distances.
- Streets are one square wide, and join only along their edges. A street that would make a patch of
  two by two is refused, since its corners couldn't be counted.
- A main road starts out lit, and a lane dark.
- Street pens don't overwrite shops, exits or the school, and a lane that's drawn over a main road
  leaves it a main road.
- A lane's square that counts as main road (see README.md) keeps its own lighting and stamps. The
  pens and the file treat it as the lane that was drawn, so it's a plain lane again if the road is
  erased.
- A square has a crossing or an underpass, never both, so stamping one replaces the other. Either
  may share its square with a signal.
- A shop or an exit may replace a square of the station, but the school may not. None of them
  replaces a street or a building of another sort. A shop that's stamped on a shop keeps its name.
- There's one school. Stamping it elsewhere moves it.
- An exit and the school each have one door. A door that faces no street turns to a street that's
  drawn beside it.
- A new exit takes the lowest free number. From 10 on, the sketch shows it as `E`. A name replaces
  the number on the handout, and entering an empty name brings the number back.
- When a name is entered, each run of spaces, tabs and control characters becomes one space, with
  none at either end. That includes full-width spaces, and marks that change the direction of text.
  A name that's already in a file stays as it is until it's entered again.
- Undo takes back one square or stamp at a time, as far as the start of this run.

### Choosing a route
- A route goes about 8 squares out of its way to save a turn, 2 to save a bend, 5 to avoid a corner
  with no landmark, 2 for each further thing to count there, and 18 to cross where it's marked.
  Each crossing costs 2 as well, and doubling back counts as two turns.
- An underpass is as good as a marked crossing, so "marked" covers both. For the evening, its square
  must still be lit. A signal alone isn't a marked crossing.
- A crossing or an underpass at a junction of main roads serves each of its arms.
- By day, a main road may be crossed "with care" where nothing is marked, but only at a junction, a
  bend, a signal, the road's end or a door.
- A main road has a pavement on each side. A pavement turns with its road and into side roads, and
  goes on along a lane that runs straight from one road's end to another's. It stops at any other
  end of a road, and in the evening at a dark square.
- Her own pavement "would do" (rule 2) however long the way along it is, and coming back by way of
  lanes is still crossing back. If it's dark, the day card keeps to it, and the evening's may cross
  over and back.
- Nobody walks around a main road's last square, or changes pavements while going straight on, even
  in a lane between two main roads. Nobody doubles back except by crossing a main road, though a
  route may lap a block of lanes to turn round.
- If several routes are equally easy by day and one of them is fit for the evening, that's the day
  route.
- The way home is the easiest evening route from the school's door in at one exit's door, past any
  others. It needn't be the way there reversed.

### Sides, counts and landmarks
- Before she walks along a main road, or turns to cross one, she's told which side to keep to.
- A count of corners takes only those on the side that it names, so it always says "on your left" or
  "on your right".
- Underpasses and crossings are counted separately. The directions may name "the next underpass"
  wherever they'd name a marked crossing, and always say "by the underpass", or 地下道で.
- A count leaves out the place where the walker stands. The first step is the exception: if a
  corner, a signal, a crossing or an underpass just outside the door that she leaves by is in the
  count, the step says so before it gives the count.
- After "As soon as you're outside", a step that counts two or more of those says "Don't count the
  corner just outside.", or the like, if there's one in that square. A corner has to be on the side
  that's counted.
- A step says "the main road" only if the walker is on no other on the way, and passes the mouth of
  none. It says "the bend" only if her main road doesn't bend first. Otherwise it names something
  else there, and is weighed as that. The last resort is "where the lane becomes a main road".
- A shop isn't used as a landmark if another of its kind stands along the same stretch, unless both
  have names and the names differ. Shops whose names differ only by an invisible character count as
  different.

### Police boxes
- Only a step of the way home points out a police box, and it does so before it says anything else.
- The police box is straight to her left or right from a square that the step takes her into. It's
  next to that square, or two squares away with a lit street between.
- She has to be able to walk straight to it from the side that she's keeping to, or from both sides
  if she isn't given one, without crossing a main road, even at a marked crossing. Any other is
  passed over, and may still be a landmark.
- Of several, it's the first that she comes to, then the nearer, then the one on her left. A step
  passes over any that an earlier step pointed out, but not over a landmark.
- A step may point out one police box and have another as its landmark. Unless they have names, both
  are "the police box".

### Cards and the screen
- The screen shows the route of the card that's for its time. `h` keeps the exit that's shown, and
  the way to the school comes back at the time that it had.
- An exit with no route at all gets no card, and the screen says so. `p` lists an exit under "No way
  home to" if it has some card but no home card.
- A home card follows its exit's other cards, and is marked "Day and evening". Its legend has the
  exit's badge and name, after the school.
- An exit's substitute is the nearest other exit that has both an evening route to the school and a
  way home. Nearest is by squares across plus down, and a tie goes to the lowest number. The screen
  names it too, always in English, where an evening way or a way home is missing for safety's sake.
  It isn't named where a door is blocked or no streets connect.
- While two exits would get cards with the same heading, in the language that's shown, `p` writes
  nothing. It gives the heading, and asks for one to be renamed. Such a sketch still opens, and can
  be edited. Headings are the same if they differ only in case, in runs of spaces, in characters
  that can't be seen, or in the width of their letters, as ２番出口 and 2番出口 do.

### Pocket maps
- A map shows only the shops that its directions name. It has two squares of margin around the
  route, and around a police box that's pointed out from two squares away. In the legend, police
  boxes that are only pointed out follow the landmarks.
- A small map is up to 24 squares across. On any other, symbols are enlarged, except signals and
  underpasses that aren't on the way. A shop, the exit or the school that would then hide the route
  or another symbol moves out from its street, and the map grows to hold it.
- A symbol or a number that has moved has a thin line to its own place.
- On any map, no building, step number or enlarged underpass covers the mouth of a side street that
  a step counts, even the one that it turns into, or a counted start of a main road. An arrowhead
  moves along its stretch to keep off them. Where there's no room, it and a signal are enlarged
  less.
- An underpass is ∩, and the legend explains it whenever one is in view. It stands below a signal in
  the same square. If it's enlarged, and another stamp or a counted street leaves it no room, it
  moves to one side.
- A marked crossing that a step takes or counts has its stripes drawn over the route's line, as a
  symbol, which moves to one side if a signal or anything else leaves no room. They stay painted on
  the road only on a small map, on a main road with no signal.
- A step's number stands as near to the step's end as there's room. If its whole stretch is taken,
  it moves to one side of the end.

### Files
- A file that isn't a valid sketch is refused and left alone. That includes one with a square twice
  or off the sheet, a second school, two exits with one number, a street that's too wide, or a
  crossing and an underpass in one square.
- If something else changes the sketch's file while it's open, it isn't overwritten, and the screen
  says NOT SAVED. A sketch that still can't be saved on quitting is printed to standard output, and
  the exit code is 1.
- The handout is only written when `p` is pressed. It's written even while the screen says NOT
  SAVED, unless the sketch has no file at all yet.
