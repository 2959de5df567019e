# Notes

## Open questions
- Are the three limits in README.md's "Releasing your program" acceptable as exceptions to rule 14?
  They only touch programs that have something of their own to prove. I kept the proofs, as the
  ticket asks, and found no way to lift the limits with all of them in place.

## Rules that must always hold
1. Every entry comes back exactly as I gave it, at the same index, even if it's empty or repeated.
2. Iterating from any index gives me the entries from there on, in order, with none missed.
3. No lookup does more decoding work than my limit.
4. No other placement of restart points within my limit would make the list smaller.
5. A build is refused only if no placement could meet my limit.
6. A search gives me every entry that begins with my prefix, and no other.
7. A search is refused if, and only if, my entries weren't sorted.
8. A list that I save and load gives every answer that it gave before, and saves as the same bytes.
9. Whatever bytes I load, I get a refusal or a list that keeps every rule of a built one, and never
   a panic.
10. Bytes load only as the kind that was saved, and my symbol type is never asked to turn a code
    that isn't its own into a symbol.
11. A part has exactly the entries of its range, in their order, and keeps every rule of a built
    list.
12. Taking a part leaves the list that it came from as it was.
13. A correct program with no claim of its own is never kept from release by the package's proofs,
    outside a limit that README.md gives.
14. When I join calls that are proved never to panic, I can claim that my function never panics.

## Other rules
- A unit of decoding work is one stored byte that a lookup goes through, from the restart point to
  the end of the entry, lengths included. Finding the restart point isn't counted.
- If one entry alone is over the limit, the build is refused, and says what the lowest possible
  limit is. The limit is never stretched.
- The size that's made smallest is the bytes that the list keeps in memory, including its table of
  restart points.
- Entries are sorted if each is at least the one before it, so repeats are allowed. Strings compare
  by their UTF-8 bytes, as `<` does, and not by any language's alphabet.
- A symbol is a value that can be numbered, such as an integer, a Char or a case of the user's own
  type. It can't hold a float or have its own test for `==`, since nothing could then check that it
  comes back exactly.
- When several placements are equally small, a build always chooses the same one, which README.md
  gives. Any of them loads, and is kept.
- An empty list is sorted, takes 0 bytes, and can be built with any limit.
- `LimitTooLow` names the first of the longest entries, and not the first that's over the limit.
- An entry that happens to share nothing isn't a restart point unless it's chosen as one, since the
  table would charge for it.
- The saved form is at most 64 bytes larger than the stored size, plus the name of a user's type.
- A refusal to load gives the first reason that applies: not a saved list, an unknown version,
  another kind (only if the checksum is right), or invalid.
- Bytes that end inside the opening mark aren't a saved list. Any that end later are invalid, unless
  they have a whole version that's unknown.
- A user's symbol type is identified by its name and width. It's never one of the package's own
  types, even if it takes the same name.
- The time and memory of saving and loading grow with the saved bytes, and never with the entries'
  full size or a count that the bytes claim.
- Costly bytes may take about 20 times their size to load, since that's still in proportion.
- A loaded list has the limit that its bytes give, however high. It's for the caller to check it.
- The package's failures and ranges needn't pass to programs in other languages.
- Saving panics if the list holds a symbol whose code its own type disowns, since those bytes would
  never load.
- If the checksum is right, a kind that nothing saves is another kind, and not invalid.
- A part is the list that a build would make of its entries, with the same limit. So it can be
  searched if its own entries are sorted, even when the whole list's aren't. And it has a build's
  placement, even when it's all of a loaded list that kept another, equally small one.
- A range inside the list always gives a part. Any other range panics, even an empty one.
- A part keeps none of the first list's memory alive. The time and memory of taking it grow with the
  stored bytes that its range covers, plus one lookup, and never with the entries' full size or the
  rest of the list.
