# Notes

## Open questions
- **Does a signal count as a marked crossing?** The spec lists them as separate stamps, so it
  doesn't. An evening route crosses only where a crossing is stamped.
- **Are main roads lit?** The spec has the receptionist mark only lanes. A main road starts out
  lit, and she can mark it dark. A lane starts out dark.
- **Which corners does "second corner" count?** Only those on the side that the directions name,
  so they always say "on your left" or "on your right".

## Rules that must always hold
1. Left and right are the walker's own, whichever way she's heading on the map.
2. If she's told "the second corner" or "the third signal" and counts them, she stops at the right
   place.
3. An evening route never takes a child down a dark street.
4. An evening route never takes a child over a main road except at a marked crossing, even if the
   route runs along that road for a while and leaves it on the far side.
5. Nobody is told to look for a shop that's hidden behind a block.
6. The pocket map shows the whole of the route that the directions describe, and every shop they
   name.
7. The sketch is drawn once: nothing that was saved is lost or overwritten by mistake.
