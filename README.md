# Way From the Station

This is a terminal program for the receptionist of a cram school, who has to explain the way from
the station through streets that have no names. She sketches the neighborhood once, with its shops,
signals and crossings, and marks which streets are lit at night.

For each station exit, the program picks a route with few turns and clear landmarks. It writes
directions to read over the phone, in English or Japanese, and makes a handout of cards to cut out.
Each card has a pocket map and the directions that match it.

A route is fit for the evening if it's lit all the way, and crosses main roads only at marked
crossings and underpasses. That decides which cards an exit gets:

- If its easiest route is fit, it gets one card to the school, for day and evening.
- If only another route is fit, it gets a daytime card and an evening card.
- If no route is fit, its card says not to use it in the evening, and names the nearest exit that's
  safe, if there is one.
- If there's a fit route back from the school, it also gets a card for the way home. That one points
  out police boxes where a child can get help.

## Make a handout

Build the program, and open a copy of the example sketch:

    stet build
    cp examples/neighborhood.json tmp/way.json
    tmp/main tmp/way.json --handout tmp/handout.html

The screen opens on the way from Exit 1. Press Tab to see the way from East Exit. Here is a part of
that screen:

```
    ::    ..     4S<          Leave by East Exit, and stand with it behind you.
    ::    ..  🍞 ^            1 As soon as you're outside, turn left.
:::::::::::::::: ^::::::::    2 Go straight to the second corner on your right, just
    ::🌷         ^              after the FamilyMart convenience store. Then turn right.
    ::           ^    🍜      3 Go straight to the main road, just after the police box
    ::    ☕     ^........      on your right. Then cross the main road at the marked
  🏣::           ^              crossing, and go straight on.
====🚥==========||========    4 Walk on until the school is on your right, just after
    ::           3🚓            the bakery on your left.
```

Press `p`, and the screen says "Wrote tmp/handout.html: 6 cards." Press `q` to quit. Then open
tmp/handout.html in a browser, print it and cut out the cards.

Without `--handout`, the page goes to handout.html. It replaces a file that's empty or that begins
`<!doctype html>`, **even a web page that this program didn't write**. It leaves any other file
alone, and says so.

## Draw your own sketch

Name a file that doesn't exist yet to start from a blank sheet, as in `tmp/main tmp/first.json`. The
sketch is saved as you draw. For a first one, type `e → l → → → → → → ← ← ↑ ↑ ↑ Space ↑ k`, and then
`↓ ↓ ↓ ← s b` for a bakery to turn left after.

| Key | What it does |
|-|-|
| arrows | Move the cursor |
| `l` `m` `t` `x` | Put down the pen for lanes, main roads, the station building or erasing |
| `n` `d` | Put down the pen that marks streets as lit at night, or as dark |
| Space | Lift the pen. Until then, it marks each square that you move over |
| `g` `c` `b` | Stamp a signal, a crossing or an underpass on a street, or take it away |
| `s` | Stamp a shop beside a street, from a menu |
| `e` `k` | Stamp an exit or the school beside a street. Press again to turn its door |
| Enter | Name the shop or exit under the cursor |
| `u` | Undo |
| Tab `v` `j` | Switch the exit, day or evening, and English or Japanese |
| `h` | Switch between the way to the school and the way home |
| Page Up, Page Down | Scroll the directions |
| `p` | Write the handout, in the language that's shown |
| `?` `q` | Help, quit |

### Gaps in a main road

Draw each main road without gaps. If one ends and a lane goes straight on from it, the lane's first
square counts as main road too, and the screen shows it so. That closes a gap of one or two squares,
but **a longer gap keeps a lane in its middle**, and an evening route may go through it without a
word. A junction, a bend or a single square of main road doesn't count as an end, so a gap beside
one closes only from its other side. A gap is never an underpass. Stamp a real one with `b`.

## What's proved

These hold for every sketch, with its short gaps closed as above. They're about the routes, steps
and cards that the program works out, before it puts them into words and pictures.

- **Routes.** A route runs unbroken along streets, between the school and the very exit that it's
  for. An evening route or a way home is always fit for the evening, on the side of the road that
  the walker is told to keep to.
- **Cards.** An exit gets a card for the day, the evening and the way home whenever there's such a
  way, by the rules for walking in NOTES.md. A card is for the daytime only just when its route
  isn't fit. An exit that's suggested instead is the nearest with evening cards both ways.
- **Turns and counts.** Left and right are the walker's own. If she counts what a step names, she
  stops just where it ends. She's told if the first of them is just outside the door. If she turns
  there and then counts two or more corners, signals, crossings or underpasses, she's told not to
  count one that's there.
- **Crossings.** She's sent over a marked crossing or through an underpass only where there is one.
  Anywhere else, she's to cross a main road with care.
- **Landmarks.** A landmark is a shop at the end of its step, on the side that's given, with no
  block hiding it.
- **Police boxes.** Each step home points out the first new police box that's at most two squares to
  her side, and that she can walk straight to on lit street without crossing a main road. It points
  out no other.
- **Maps.** The area that's cropped for a map takes in the whole route and every shop that it names.
- **The sketch.** No pen but the eraser removes a street, a stamp, a shop, an exit or the school.
  There's never a second school, and no two exits share a number.

Nothing proves that the program never panics or hangs.

## What's only tested

- **The sentences.** A model walker reads the English and follows it through random towns, and a
  translator turns the Japanese back into exactly the English.
- **The choice of route.** Tests check that it doesn't cross a main road and back where her own
  pavement would do, that it's otherwise the easiest, and that its landmarks can't be taken for
  other shops. They also check that the rules for walking leave out no real way.
- **The printed cards.** Tests read the page back, and compare each heading, legend and map with the
  sketch and the directions. They check that no symbol hides what she has to look for. None of them
  uses a browser, or judges what's legible in print.
- **The screen and the files.** Tests cover the keys, undo, the match between the screen and the
  cards, and saving on a failing disk or from a second window.

Three things are checked each time instead: that a file is a valid sketch when it's opened, that
nothing else has changed it when it's saved, and that no two exits share a heading when a handout is
made.

## Change the program

NOTES.md has the program's finer rules. To check a change, run `stet prove --thorough` and then
`stet test --thorough --scripts`. `stet prove --list-claims` lists exactly what's proved.

| To change | Start in src/ at |
|-|-|
| The screen and the keys | view.stet, app.stet and tools.stet |
| Which route is chosen | ways.stet, route.stet and aims.stet |
| What the directions say | directions.stet, english.stet and japanese.stet |
| The cards and their page | handout.stet, cards.stet and handout_page.stet |
| The pocket maps | pocket_svg.stet, symbols.stet and pins.stet |

Some files repeat the code on purpose, so that one slip can't change both the code and its check.
Keep rules.stet, footing.stet and the other spec functions apart from what they check. The same goes
for walker.tests, translator.tests, the plain search in route.tests, and the map tests' own
reckoning in drawn_cards.tests and roles.tests.
