# Notes

## Open questions
- May a route cross a main road and back in order to turn round? Directions never say to turn round
  on the spot, so in about one small, crowded town in 2,500 that's an exit's only evening way. The
  ticket says that every such exit keeps its way, so for now it may, but only if there's no other.

## Rules that must always hold
1. Left and right are the walker's own, whichever way she's heading on the map.
2. If she's told "the second corner" or "the third signal" and counts them, she stops at the right
   place.
3. An evening route never takes a child down a dark street. Every way home is an evening route.
4. An evening route takes a child to the far side of a main road only at a marked crossing or an
   underpass, even if the route runs along that road for a while first. The card never calls one
   the other.
5. Nobody is told to look for a shop that's hidden behind a block. That includes a police box that's
   pointed out.
6. The pocket map shows the whole of the route that the directions describe, and every shop they
   name. That includes a police box that's pointed out.
7. The sketch is drawn once: nothing that was saved is lost or overwritten by mistake. Writing a
   handout never destroys a sketch, whether it's the open one or another.
8. A card says "Daytime only" only if its route takes a dark street, or crosses a main road where
   there's no crossing or underpass. A card that may be used in the evening never does either.
9. Cards from different exits never share a heading. That includes home cards.
10. A child who follows a home card from the school's door goes in at the very exit that it names.
11. Nobody is told to use another exit unless the handout has cards for using it in the evening, both
    there and home.
12. A police box that's pointed out is really there, no more than two squares from that step's
    stretch.
13. No route changes in order to point out a police box.
14. A child who's pointed to a police box can reach it without a dark street or crossing a main
    road.
15. Nobody is sent over a main road and back when her own pavement would do.
16. What a step counts, and the marked crossing that it takes, can be seen on its map.

## Other rules
- The sheet is 100 squares each way, with north at the top. It has no scale, so directions give no
  distances.
- Streets are one square wide, and join only along their edges. A street that would make a patch of
  two by two is refused, since its corners couldn't be counted.
- A main road starts out lit, and a lane dark. Either can be marked the other way.
- There's one school. Stamping it elsewhere moves it.
- An exit and the school each have one door. A door that faces no street turns to a street that's
  drawn beside it.
- A new exit takes the lowest free number. A name replaces the number on the handout.
- When a name is entered, each run of spaces, tabs and control characters becomes one space, with
  none at either end. That includes full-width spaces, and marks that change the direction of text.
  A name that's already in a file stays as it is until it's entered again.
- Street pens don't overwrite shops, exits or the school, and a lane that's drawn over a main road
  leaves it a main road.
- A lane's square that counts as main road (see README.md) keeps its own lighting and stamps.
  Routes, directions, the screen and the pocket map treat it as main road. The pens and the file
  treat it as the lane that was drawn, so it's a plain lane again if the road is erased.
- A main road has a pavement on each side, and directions say which to keep to. Nobody walks around
  a main road's last square, and nobody doubles back except by crossing a main road, though a route
  may lap a block of lanes to turn round. Nor does anyone change pavements while going straight on,
  even in a lane between two main roads.
- A route doesn't cross back to a pavement that it has crossed from, however long the way along that
  pavement is, and even if it takes lanes in between. A pavement turns with its road and into side
  roads, and goes on along a lane that runs straight from one road's end to another's. It stops at
  any other end of a road, and in the evening at a dark square.
- If her own pavement is dark, the day card keeps to it, and the evening's may cross over and back.
- A square has a crossing or an underpass, never both, so stamping one replaces the other. Either
  may share its square with a signal.
- A signal alone isn't a marked crossing.
- An underpass is as good as a marked crossing, in choosing routes and in what's fit for the
  evening, so "marked" below covers both. Its square must still be lit.
- The directions always say "by the underpass", or 地下道で. They may name "the next underpass"
  wherever they'd name a marked crossing. Underpasses and crossings are counted separately.
- A crossing or an underpass at a junction of main roads serves each of its arms.
- By day, a main road may be crossed "with care" where nothing is marked, but only at a junction, a
  bend, a signal, the road's end or a door.
- A route goes about 8 squares out of its way to save a turn, 2 to save a bend, 5 to avoid a corner
  with no landmark, 2 for each further thing to count there, and 18 to cross where it's marked.
  Each crossing costs 2 as well, and doubling back counts as two turns.
- A count of corners takes only those on the side that it names, so it always says "on your left" or
  "on your right".
- A count leaves out the place where the walker stands. The first step is the exception: if a
  corner, a signal, a crossing or an underpass just outside the door that she leaves by is in the
  count, the step says so before it gives the count.
- After "As soon as you're outside", a step that counts two or more corners, signals, crossings or
  underpasses says "Don't count the corner just outside.", or the like, if there's one in that
  square. A corner has to be on the side that's counted. This follows any sentence about a police
  box.
- A step says "the main road" only if the walker is on no other on the way, and passes the mouth of
  none. It says "the bend" only if her main road doesn't bend first. Otherwise it names something
  else there, and is weighed as that. The last resort is "where the lane becomes a main road".
- A shop isn't used as a landmark if another of its kind stands along the same stretch, unless both
  have names and the names differ. Shops whose names differ only by an invisible character count as
  different.
- A step of the way home begins by pointing out a police box, if there's one straight to her left or
  right from a square that the step takes her into. It's next to that square, or two squares away
  with a lit street between. Of several, it's the first that she comes to, then the nearer, then the
  one on her left. A step passes over any that an earlier step pointed out, but not over a landmark.
- She has to be able to walk straight to that police box from the side that she's keeping to, or
  from both sides if she isn't given one, without crossing a main road, even at a marked crossing.
  Any other is passed over, as one behind a block is, and may still be a landmark.
- A step may point out one police box and have another as its landmark. Unless they have names, both
  are "the police box".
- A pocket map shows only the shops that its directions name. It has two squares of margin around
  the route, and around a police box that's pointed out from two squares away. In the legend, police
  boxes that are only pointed out follow the landmarks.
- On a map that's more than 24 squares across, symbols are enlarged, except signals and underpasses
  that aren't on the way. A shop, the exit or the school that would then hide the route or another
  symbol moves out from its street, with a thin line to its own square, and the map grows to hold
  it.
- On any map, no building, step number or enlarged underpass covers the mouth of a side street that
  a step counts, even the one that it turns into, or a counted start of a main road. An arrowhead
  moves along its stretch to keep off them. Where there's no room, it and a signal are enlarged
  less.
- On the map, an underpass is ∩, and the legend explains it whenever one is in view. It stands
  below a signal in the same square. If it's enlarged, and another stamp or a counted street
  leaves it no room, it stands to one side, with a thin line to its square.
- A marked crossing that a step takes or counts has its stripes drawn over the route's line, as a
  symbol, or to one side with a thin line if a signal or anything else leaves no room. They stay
  painted on the road only on a map of up to 24 squares, on a main road with no signal.
- On the map, a step's number stands as near to the step's end as there's room. If its whole stretch
  is taken, it stands to one side, with a thin line to the end.
- An exit whose day route is fit for the evening gets one card, "Day and evening", and the screen
  shows that route at both times. Fit means lit all the way, and crossing main roads only where
  marked. If several routes are equally easy by day and one of them is fit, that's the day route.
- An exit gets two cards if its day route isn't fit and another route is. With no fit route, its
  card says not to use it in the evening. With no route at all it gets no card, and the screen says
  so.
- The way home is the easiest evening route from the school's door in at one exit's door, past any
  others. It needn't be the way there reversed. Its card follows the exit's other cards, is marked
  "Day and evening", and has the exit's badge and name in its legend, after the school.
- An exit with no safe way home gets no home card. `p` lists it under "No way home to" if it has any
  other card.
- An exit's substitute is the nearest other exit that has both an evening route to the school and a
  way home. Nearest is by squares across plus down, and a tie goes to the lowest number. It's named
  on a card that says not to use its exit in the evening, and on the screen, always in English,
  where an evening way or a way home is missing for safety's sake. It isn't named where a door is
  blocked or no streets connect.
- `h` keeps the exit that's shown, and the way to the school comes back at the time that it had.
- The handout is only written when `p` is pressed. It replaces a file only if that's empty or begins
  `<!doctype html>`, and isn't the open sketch's. Otherwise it leaves the file alone, and says so.
  It's written even while the screen says NOT SAVED, unless the sketch has no file at all yet.
- While two exits would get cards with the same heading, in the language that's shown, `p` writes
  nothing. It gives the heading, and asks for one to be renamed. Such a sketch still opens, and can
  be edited. Headings are the same if they differ only in case, in runs of spaces, in characters
  that can't be seen, or in the width of their letters, as ２番出口 and 2番出口 do.
- Undo takes back one square or stamp at a time, as far as the start of this run.
- A file that isn't a valid sketch is refused and left alone. If something else changes the file
  while it's open, it isn't overwritten, and the screen says NOT SAVED. A sketch that still can't be
  saved on quitting is printed to standard output, and the exit code is 1.
