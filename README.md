# Way From the Station

Sketch the streets between a station and a school once. For each exit, the program picks a route
with few turns and clear landmarks, writes directions to read over the phone, in English or
Japanese, and makes a handout of pocket maps. Evening routes keep to lit streets and marked
crossings. An exit whose day route does that too gets one card, for day and evening.

    stet build
    cp examples/neighborhood.json tmp/way.json
    tmp/main tmp/way.json --handout tmp/handout.html

Name a file that doesn't exist yet to start from a blank sheet. The sketch is saved as you draw. The
handout goes to handout.html unless you name another file. Open it in a browser to print it, and cut
out the cards.

```
    ::    ..     4S<          Leave by East Exit, and stand with it behind you.
    ::    ..  🍞 ^            1 As soon as you're outside, turn left.
:::::::::::::::: ^::::::::    2 Go straight to the second corner on your right, just
    ::🌷         ^              after the FamilyMart convenience store. Then turn right.
    ::           ^    🍜      3 Go straight to the main road, just after the police box
    ::    ☕     ^........      on your right. Then cross the main road at the marked
  🏣::           ^              crossing, and go straight on.
====🚥==========||========    4 Walk on until the school is on your right, just after
    ::           3🚓            the bakery on your left.
```

## Keys

| Key | What it does |
|-|-|
| arrows | Move the cursor |
| `l` `m` `t` `x` | Put down the pen for lanes, main roads, the station building or erasing |
| `n` `d` | Put down the pen that marks streets as lit at night, or as dark |
| Space | Lift the pen. Until then, it marks each square that you move over |
| `g` `c` | Stamp a signal or a crossing on a street, or take it away |
| `s` | Stamp a shop beside a street, from a menu |
| `e` `k` | Stamp an exit or the school beside a street. Press again to turn its door |
| Enter | Name the shop or exit under the cursor |
| `u` | Undo |
| Tab `v` `j` | Switch the exit, day or evening, and English or Japanese |
| Page Up, Page Down | Scroll the directions |
| `p` | Write the handout, in the language that's shown |
| `?` `q` | Help, quit |

For a first sketch, type `e → l → → → → → → ← ← ↑ ↑ ↑ Space ↑ k`, and then `↓ ↓ ↓ ← s b` for a bakery
to turn left after.

## What's proved

These hold for every sketch, of any route that the program finds. They're stated in src/rules.stet,
and the rule for cards in src/handout.stet.

- The route runs unbroken along streets, from the exit to the school's door.
- Each step's left or right is the walker's own, and the turns that make up a crossing add up to it.
- A walker who counts the corners, signals or crossings that a step names reaches its count just
  where the step ends.
- An evening route uses only lit streets, and crosses main roads only at marked crossings. That
  takes account of which pavement the walker is on.
- A card is marked as daytime only if, and only if, its route takes a dark street or crosses a main
  road where no crossing is marked.
- A landmark is a shop that touches the square where its step ends, on the side that the step gives,
  with no block in between.
- The area that's cropped for the pocket map has the whole route and every square that touches it.

## What's only tested

- Putting the steps into words. A model walker reads the English and follows it through random
  towns, and the Japanese is compared with the English.
- That a route is found whenever there is one, that it favors few turns and clear landmarks, and that
  its landmarks can't be mistaken for other shops on the way.
- The words of a card's heading. The model walker follows each printed card, and has to meet a dark
  street or an unmarked crossing just when it says "Daytime only".
- That each exit gets its own cards, that it gets two only where the evening route is harder than the
  day's, and that the screen shows the same route as the card.
- Drawing the maps, the keys, undo and saving.
