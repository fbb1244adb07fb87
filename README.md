# Way From the Station

Sketch the streets between a station and a school once. For each exit, the program picks a route
with few turns and clear landmarks, writes directions to read over the phone, in English or
Japanese, and makes a handout of pocket maps. Evening routes keep to lit streets, marked
crossings and underpasses. An exit whose day route does that too gets one card, for day and evening.
No route crosses a main road and back where her own pavement would do.

Each exit also gets a card for the way home from the school, which is always an evening route. An
exit that isn't safe in the evening has none, and its daytime card names the nearest exit that is.
Each step of the way home points out a police box, if the child passes one that's within two squares
to her left or right and hasn't been pointed out yet. She has to be able to walk straight to it, on
lit street and without crossing a main road. The map shows it too.

    stet build
    cp examples/neighborhood.json tmp/way.json
    tmp/main tmp/way.json --handout tmp/handout.html

Name a file that doesn't exist yet to start from a blank sheet. The sketch is saved as you draw. The
handout goes to handout.html unless you name another file, and replaces only an empty file or an
earlier handout. Open it in a browser to print it, and cut out the cards.

```
    ::    ..     4S<          Leave by East Exit, and stand with it behind you.
    ::    ..  🍞 ^            1 As soon as you're outside, turn left.
:::::::::::::::: ^::::::::    2 Go straight to the second corner on your right, just
    ::🌷         ^              after the FamilyMart convenience store. Then turn right.
    ::           ^    🍜      3 Go straight to the main road, just after the police box
    ::    ☕     ^........      on your right. Then cross the main road at the marked
  🏣::           ^              crossing, and go straight on.
====🚥==========||========    4 Walk on until the school is on your right, just after
    ::           3🚓            the bakery on your left.
```

## Keys

| Key | What it does |
|-|-|
| arrows | Move the cursor |
| `l` `m` `t` `x` | Put down the pen for lanes, main roads, the station building or erasing |
| `n` `d` | Put down the pen that marks streets as lit at night, or as dark |
| Space | Lift the pen. Until then, it marks each square that you move over |
| `g` `c` `b` | Stamp a signal, a crossing or an underpass on a street, or take it away |
| `s` | Stamp a shop beside a street, from a menu |
| `e` `k` | Stamp an exit or the school beside a street. Press again to turn its door |
| Enter | Name the shop or exit under the cursor |
| `u` | Undo |
| Tab `v` `j` | Switch the exit, day or evening, and English or Japanese |
| `h` | Switch between the way to the school and the way home |
| Page Up, Page Down | Scroll the directions |
| `p` | Write the handout, in the language that's shown |
| `?` `q` | Help, quit |

For a first sketch, type `e → l → → → → → → ← ← ↑ ↑ ↑ Space ↑ k`, and then `↓ ↓ ↓ ← s b` for a bakery
to turn left after.

## Gaps in a main road

A main road's last square is one that has main road at just one of its edges. If the next square
straight on is a lane, that square counts as main road too, and the screen shows it so. It goes only
that one square, worked out from what you drew. So a gap of one or two squares closes, but **a
longer gap keeps a lane in its middle**, and an evening route may go through it without a word. A
junction, a bend or a single square of main road isn't a last square, so a gap beside one closes
only from its other side.

A gap is never an underpass. Stamp a real one with `b`.

## What's proved

These hold for every sketch. The rules that they use are in src/rules.stet and src/footing.stet, and
`stet prove --list-claims` lists them all. They share three limits:
- They're about the routes, steps and cards that the program works out. Putting those into words,
  and drawing them on the page or the screen, is only tested.
- "Main road" means what you drew as one, with short gaps closed as above. A gap that stays open is
  a lane, so an evening route may go through it.
- Nothing proves that the program never panics or hangs.

**Routes**
- A route runs unbroken along streets, from its exit to the school's door. A way home runs from the
  school's door in at the door of the very exit that its card is for.
- An evening route, and so every way home, uses only lit streets, and crosses main roads only at
  marked crossings and underpasses. That takes account of which pavement the walker is on.
- Every card, and the route on the screen, is worked out from your sketch with its short gaps closed
  and nothing else changed.
- If there's a way from an exit, by day or in the evening, then the exit gets a card to use at that
  time. The same goes for a safe way home. A way counts only if it crosses main roads at spots that
  can be described, and never turns back or changes sides on the straight except by crossing one.
- When another exit is suggested for the evening, it's the nearest one with an evening way both
  there and home. The lowest number wins a tie.
- A card that says not to use its exit in the evening suggests such an exit whenever there is one.
  The handout then has evening cards for that exit, both ways.
- A card is marked as daytime only if, and only if, its route takes a dark street or crosses a main
  road where there's no crossing or underpass.
- Cards from different exits never share a heading, home cards included. That's checked before each
  handout is made, and it's proved that the check lets no identical pair through.

**Directions, to the school and home**
- Each step's left or right is the walker's own.
- A walker who counts the corners, signals, crossings or underpasses that a step names reaches its
  count just where the step ends. She's told if the first of them is just outside the door. If she
  turns or crosses there, and then counts two or more, she's told not to count one that's there.
- If a step sends her to the main road, the bend, the end of the street or the door, that's the
  first one that she comes to. A main road counts even if she's walking along it or only passes its
  mouth, and so does a bend in it.
- Before she walks along a main road, or turns to cross one, she's given the side to keep to. It's
  the side on which the route was proved safe.
- She can act out a step's turns and crossings in the order given. She has a main road in front of
  her each time that she's to cross, crosses no other, and ends on the next step's side. The last
  step only says to cross to reach the door, and that's only tested.
- She's sent across a main road by an underpass or a marked crossing only where there is one, and
  neither is taken for the other. Anywhere else she's to cross with care, which never happens on an
  evening route.
- A landmark is a shop that touches the square where its step ends, on the side that the step gives,
  with no block in between.

**Police boxes**
- A police box that's pointed out is really there, with the name and on the side that the step gives.
  It's one or two squares straight to her left or right, with only lit street in between. She can
  walk straight to it from the side that she's keeping to, or from both if she isn't given one,
  without crossing a main road.
- Each step of a way home points out the first such police box that no earlier step did, if there is
  one. The nearer wins a tie, and then the one on her left. No step to the school points one out.
- Once a route is chosen, pointing out its police boxes changes nothing else about it. Which route
  is chosen is only tested.

**The map and the sketch**
- The area that's cropped for the pocket map has the whole route, every square that touches it, and
  each police box that's pointed out. Enlarged symbols may cover some of that. That they leave what
  the directions name or count in view is only tested.
- No pen but the eraser removes or renames a shop, an exit or the school, or takes away a street, a
  main road, a signal, a crossing or an underpass.
- A stamp replaces only a block or the station, or changes a thing of its own kind. The exception is
  that a crossing and an underpass replace each other.
- There's never more than one school, and no two exits share a number.

## What's only tested

- Putting the steps into sentences, including the last step's "cross to reach it" and the exit's
  name in it, and the sentence that points out a police box. A model walker reads the English and
  follows it through random towns, there and home, and looks out for police boxes herself.
  A translator turns the Japanese back into exactly the English, for those towns and for every
  count, turn, crossing and kind of shop.
- That the ways which count under Routes, above, leave out no real one. Two model walkers search
  random towns quarter by quarter, with and without main roads that end.
- That no route crosses a main road and back where her own pavement would do. The model walker
  checks it in random towns and along random high streets. She lets a route do so to turn round
  (see NOTES.md).
- That the route is the easiest by the weights in NOTES.md, against a plain search. If the easiest
  crosses back, it's only tested that the one in its place is as easy as any that crosses nothing.
- That a route's landmarks can't be mistaken for other shops on the way.
- Putting each exit's cards on the page, with their headings and legends. The model walker follows
  each printed card, through a town whose gaps she has closed for herself, and has to meet a dark
  street or an unmarked crossing just when it says "Daytime only".
- The sentence that names a substitute, when the screen shows it, and the reason that the screen
  gives for a missing way.
- That a handout is refused only when two exits' headings are the same, and that headings which
  merely print alike, or differ in case, count as the same.
- That an exit gets two cards only where the evening route is harder than the day's, or crosses over
  and back to avoid a dark pavement, and that the screen shows the same route as the card.
- Drawing the pocket maps. Tests read the SVG back, and compare its streets, line, arrows, stripes,
  signals, underpasses, shops and numbers with the sketch and the directions. On short and long
  routes they check that no symbol hides a label, or a signal or underpass on the way, that no label
  hides a crossing on the way, that no building hides a turn of the route, and that each side street
  that's counted is in the clear. Each crossing that's taken or counted has to show most of its
  stripes, over a millimetre each way. No test uses a browser, or judges what's legible in print.
- That the pens and stamps draw what they should. The screen, the keys, naming and undo.
- Saving, including on a failing disk and from a second window, and which files a handout replaces.

## What's checked as it runs

- A sketch file is refused if it has a square twice or off the sheet, a second school, two exits
  with one number, a street that's too wide or a crossing and an underpass in one square.
- A save first checks that nothing else has changed the file. The handout checks that its file isn't
  the open sketch's, and is missing, is empty or begins `<!doctype html>`.
