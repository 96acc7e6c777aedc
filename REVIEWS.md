# Reviews

## 2027-01-09, of 3778825
I found three bugs, and saw each on the page, in Chromium. None miscounts a nomination, or lets anyone
do what NOTES.md bars.

### What I tried
- **The built server:** a visitor, a candidate, and a named scrutineer and officer on calls that aren't
  theirs. A repeated request, and two people at once answering, starting a call or removing a missed one.
  5,000 random steps by four people, with five kills: none got a 500, and both nominations came back the same.
- **Imports:** 27 odd sheets, with byte order marks, other separators, quotation marks and repeated rows.
- **Size:** 90,000 members in 300 branches, and 100 nominations of 500 names. An import took up to 3.3 s,
  and each other call that I timed took 0.2 s or less.
- **The page:** late replies while moving between calls, Undo, half-typed and pasted names, closing times
  at a change of clocks and in far years, a settings form left open, and a phone's layout.

### Bugs, worst first
**1. After "Start the call", "Next call" goes back to the top, and can loop between two people.**
- Input: Wes needs 2 supporters from 1 branch, and names Ada, Bob, Cy and Di, all of North. Ada and Bob
  have no phone number, which a scrutineer only learns by starting the call. Sam opens Ada's call, and
  presses "Start the call" and then "Next call", on each call that's offered.
- Right: Ada, Bob, Cy, Di. NOTES.md says that "No answer" and "Next call" "go on down the list and then
  from the top", and they do if Sam presses "End the call" in between.
- Seen: Ada, Bob, Ada, Bob, Ada, Bob, Ada, Bob. Cy and Di are never offered.
- Likewise, "Start the call" and "No answer" on Cy leads to Ada, and not Di. So does recording an answer:
  if Wes needs 3, and Sam skips Ada and confirms the others, the calls come as Ada, Bob, Ada, Cy, Ada.

**2. An import with ditto marks loses a member without warning, and saves their row as a phone number.**
- Input: paste these rows under "Import members", with tabs or commas between the cells.

      Number,Name,Branch,Phone
      7,Ann,North,555 0107
      8,Bo,North,"
      9,Cal,South,"

- Right: add all three, or refuse it and name line 3. NOTES.md says that an import "saves nothing if any
  line is wrong", and no phone number runs over two lines.
- Seen: it succeeds. Cal isn't on the register, and Bo's phone number is a line break and then
  "9 Cal South". Strict CSV does read it that way, but only the count in the toast gives any sign.
- Likewise, two such marks in a column that the import ignores drop every row after the first mark, down
  to the second's. And `15,"Bud Smith,North,1` above `16,Jo",North,2` makes one member, with 16's phone.

**3. Searching for a membership number with its leading zeros doesn't find that member.**
- Input: import Amara as 0042 and Zed as 10042, and add 0042 to a nomination. Search for "0042" on the
  Register screen, and in "Find a supporter" on the call list.
- Right: both find Amara. NOTES.md says that membership numbers ignore leading zeros, and 0042 is what
  the society's own sheet calls her.
- Seen: the register lists only Zed, and the call list has nobody. Searching the calls for "42" finds her.

### For the owner to decide
The rules allow each of these, and I saw each happen. The first five aren't yet in README.md's limits.
1. **An officer can change the name that's asked about on their own nomination.** Wes, an officer and a
   candidate, renames himself "Val" on the register. The call then asks "Did you back Val?", and a yes
   counts for Wes. He changes it back, and is "Ready to declare". Only the election's history shows it. He
   can also do so once he's declared valid, and can change his supporters' branches and phone numbers
   before his nomination is entered.
2. **A rival may check a nomination.** Val, a scrutineer who is standing, takes back Ada's confirmation of
   Wes, and records denials for Ada and Cy. Wes then "Needs more names". His history shows who did it.
3. **Two candidates with one name look the same on a call.** It asks "Did you back Wes?" twice, with no
   number or branch, so an answer can go to the wrong one.
4. **A slip on "Denied" wipes the true tries, even after "Undo".** Cy was not reached after three tries,
   and is back at "0 of 3 tries". The calls have to be made again.
5. **A blank phone cell in an import erases the number,** and no history keeps the old one. "No answer" is
   still offered for a member with no number, and can make them "Not reached".
6. **An invalid declaration can rest on calls that have all gone.** Val, a rival, misses Cy three times.
   Wes is declared invalid, and Val removes all three. Cy stays "Not reached" with no missed calls, and
   nothing tells the officer. This is the first open question in NOTES.md.
7. **An officer who is standing can pass their own nomination.** Wes invites a second address as an officer
   who's "Not a member", confirms his supporters, declares himself valid, and disables the other officer.
8. **An officer who is standing can set a rival back.** Wes adds the scrutineer's name to Val's nomination,
   which sets aside all her confirmations, or he marks it as withdrawn. Naming the scrutineer on his own
   nomination, which another officer has to enter, sets aside his denials.
9. **The totals can give away an answer.** Cy is Wes's only supporter in the South, and denies it. Wes's own
   page says "1 denied", and that South has nobody.
10. **A full nomination can be asked for names that it can't take.** With 500 names it says "Needs more
    names", and refuses another until someone who's yet to answer is struck.
11. **A missed call can't always be removed on the page.** Tam misses Cy, and is then named on Cy's only
    nomination. Tam can no longer open that call, so the mistake and its note stay. It's no longer a try.
12. **Removing a member removes other people's missed calls to them.** This is the second open question.
