# Notes

## Open questions
SPEC.md leaves these open. Each has the answer that the package gives today.

- **What is a unit of decoding work?** One stored byte that a lookup goes through, from the restart
  point to the end of the entry, lengths included. Finding the restart point isn't counted.
- **What if one entry alone is over the limit?** Then no placement respects the limit, so the build
  is refused, and says what the lowest possible limit is. The limit is never stretched.
- **What is the size that's made smallest?** The bytes that the list keeps in memory, including its
  table of restart points.
- **What counts as sorted?** Each entry is at least the one before it, so repeats are allowed.
  Strings compare by their UTF-8 bytes, as `<` does, and not by any language's alphabet.
- **What is a symbol?** A value that can be numbered, such as an integer, a Char or a case of the
  user's own type. It can't hold a float or have its own test for `==`, since nothing could then
  check that it comes back exactly. The alternative is to allow those, and take the user's word.

## Rules that must always hold
1. Every entry comes back exactly as I gave it, at the same index, even if it's empty or repeated.
2. Iterating from any index gives me the entries from there on, in order, with none missed.
3. No lookup does more decoding work than my limit.
4. No other placement of restart points within my limit would make the list smaller.
5. My list is refused only if no placement could meet my limit.
6. A search gives me every entry that begins with my prefix, and no other.
7. A search is refused if, and only if, my entries weren't sorted.

## Other rules
- When several placements are equally small, any of them may be chosen.
- An empty list is sorted, takes 0 bytes, and can be built with any limit.
- `LimitTooLow` names the first of the longest entries, and not the first that's over the limit.
- An entry that happens to share nothing isn't a restart point unless it's chosen as one, since the
  table would charge for it.
