# Notes

## Open questions about the spec
- **Should drift be capped?** The spec has the pixel position advance by rounded widths and realign
  at large moves, and nothing else. Knuth's DVItype also pulls it back when it's more than two
  pixels from the exact one. We follow the spec, so a long word may drift further than that.
- **Should the vertical pixel position be tracked too?** The spec tracks only the horizontal one, so
  the vertical one is always the exact position, rounded. DVItype tracks both.

## Rules that must always hold
1. A file is never called sound unless each backpointer gives the byte where that page really
   starts, and a file whose backpointers are right is never blamed for them.
2. Every character and rule is listed once, in order, at the exact position that its commands give.
3. Within a word, the pixel position advances by each character's rounded width. A large move puts
   it back at the exact position, rounded.
4. A pop puts me back just where the push was, in file units and in pixels.
5. A width is never guessed. If my table lacks one, I'm told which.
6. No file, however damaged, crashes or hangs the command or sends control codes to my terminal.
   I'm told the byte where the damage is.
