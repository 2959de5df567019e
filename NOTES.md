# Notes

## Rules that must always hold
1. Every entry comes back exactly as I gave it, at the same index, even if it's empty or repeated.
2. Iterating from any index gives me the entries from there on, in order, with none missed.
3. No lookup does more decoding work than my limit.
4. No other placement of restart points within my limit would make the list smaller.
5. A build is refused only if no placement could meet my limit.
6. A search gives me every entry that begins with my prefix, and no other.
7. A search is refused if, and only if, my entries weren't sorted.
8. A list that I save and load gives every answer that it gave before, and saves as the same bytes.
9. Whatever bytes I load, I get a refusal or a list that keeps every rule of a built one, and never
   a panic.
10. Bytes load only as the kind that was saved, and my symbol type is never asked to turn a code
    that isn't its own into a symbol.
11. A part has exactly the entries of its range, in their order, and keeps every rule of a built
    list.
12. Taking a part leaves the list that it came from as it was.
13. A correct program with no claim of its own is never kept from release by the package's proofs,
    outside a limit that README.md gives.
14. When I join calls that are proved never to panic, I can claim that my function never panics. The
    three limits in README.md's "Releasing your program" are accepted as exceptions.

## Other rules
- An empty list is sorted, takes 0 bytes, and can be built with any limit.
- An entry that happens to share nothing isn't a restart point unless it's chosen as one, since the
  table would charge for it.
- Bytes that end inside the opening mark aren't a saved list. Any that end later are invalid, unless
  they have a whole version that's unknown.
- If the checksum is right, a kind that nothing saves is another kind, and not invalid.
- A user's symbol type is never one of the package's own types, even if it takes the same name.
- The time and memory of loading never grow with a count that the bytes claim. They stay in
  proportion to the bytes themselves, and about 20 times their size counts as in proportion.
