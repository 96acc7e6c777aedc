# Reviews

## 2027-01-09, of 3778825
I found three bugs, and saw each on the page, in Chromium. None miscounts a nomination, or lets anyone
do what NOTES.md bars.

### What I tried
- **The built server:** a visitor, a candidate, and a named scrutineer and officer on calls that aren't
  theirs. A repeated request, and two people at once answering, starting a call or removing a missed one.
  5,000 random steps by four people, with five kills: none got a 500, and both nominations came back the same.
- **Imports:** 27 odd sheets, with byte order marks, other separators, quotation marks and repeated rows.
- **Size:** 90,000 members in 300 branches, and 100 nominations of 500 names. An import took up to 3.3 s,
  and each other call that I timed took 0.2 s or less.
- **The page:** late replies while moving between calls, Undo, half-typed and pasted names, closing times
  at a change of clocks and in far years, a settings form left open, and a phone's layout.

### Bugs, worst first
**1. After "Start the call", "Next call" goes back to the top, and can loop between two people.**
- Input: Wes needs 2 supporters from 1 branch, and names Ada, Bob, Cy and Di, all of North. Ada and Bob
  have no phone number, which a scrutineer only learns by starting the call. Sam opens Ada's call, and
  presses "Start the call" and then "Next call", on each call that's offered.
- Right: Ada, Bob, Cy, Di. NOTES.md says that "No answer" and "Next call" "go on down the list and then
  from the top", and they do if Sam presses "End the call" in between.
- Seen: Ada, Bob, Ada, Bob, Ada, Bob, Ada, Bob. Cy and Di are never offered.
- Likewise, "Start the call" and "No answer" on Cy leads to Ada, and not Di. So does recording an answer:
  if Wes needs 3, and Sam skips Ada and confirms the others, the calls come as Ada, Bob, Ada, Cy, Ada.

**2. An import with ditto marks loses a member without warning, and saves their row as a phone number.**
- Input: paste these rows under "Import members", with tabs or commas between the cells.

      Number,Name,Branch,Phone
      7,Ann,North,555 0107
      8,Bo,North,"
      9,Cal,South,"

- Right: add all three, or refuse it and name line 3. NOTES.md says that an import "saves nothing if any
  line is wrong", and no phone number runs over two lines.
- Seen: it succeeds. Cal isn't on the register, and Bo's phone number is a line break and then
  "9 Cal South". Strict CSV does read it that way, but only the count in the toast gives any sign.
- Likewise, two such marks in a column that the import ignores drop every row after the first mark, down
  to the second's. And `15,"Bud Smith,North,1` above `16,Jo",North,2` makes one member, with 16's phone.

**3. Searching for a membership number with its leading zeros doesn't find that member.**
- Input: import Amara as 0042 and Zed as 10042, and add 0042 to a nomination. Search for "0042" on the
  Register screen, and in "Find a supporter" on the call list.
- Right: both find Amara. NOTES.md says that membership numbers ignore leading zeros, and 0042 is what
  the society's own sheet calls her.
- Seen: the register lists only Zed, and the call list has nobody. Searching the calls for "42" finds her.

### For the owner to decide
The rules allow each of these, and I saw each happen. The first five aren't yet in README.md's limits.
1. **An officer can change the name that's asked about on their own nomination.** Wes, an officer and a
   candidate, renames himself "Val" on the register. The call then asks "Did you back Val?", and a yes
   counts for Wes. He changes it back, and is "Ready to declare". Only the election's history shows it. He
   can also do so once he's declared valid, and can change his supporters' branches and phone numbers
   before his nomination is entered.
2. **A rival may check a nomination.** Val, a scrutineer who is standing, takes back Ada's confirmation of
   Wes, and records denials for Ada and Cy. Wes then "Needs more names". His history shows who did it.
3. **Two candidates with one name look the same on a call.** It asks "Did you back Wes?" twice, with no
   number or branch, so an answer can go to the wrong one.
4. **A slip on "Denied" wipes the true tries, even after "Undo".** Cy was not reached after three tries,
   and is back at "0 of 3 tries". The calls have to be made again.
5. **A blank phone cell in an import erases the number,** and no history keeps the old one. "No answer" is
   still offered for a member with no number, and can make them "Not reached".
6. **An invalid declaration can rest on calls that have all gone.** Val, a rival, misses Cy three times.
   Wes is declared invalid, and Val removes all three. Cy stays "Not reached" with no missed calls, and
   nothing tells the officer. This is the first open question in NOTES.md.
7. **An officer who is standing can pass their own nomination.** Wes invites a second address as an officer
   who's "Not a member", confirms his supporters, declares himself valid, and disables the other officer.
8. **An officer who is standing can set a rival back.** Wes adds the scrutineer's name to Val's nomination,
   which sets aside all her confirmations, or he marks it as withdrawn. Naming the scrutineer on his own
   nomination, which another officer has to enter, sets aside his denials.
9. **The totals can give away an answer.** Cy is Wes's only supporter in the South, and denies it. Wes's own
   page says "1 denied", and that South has nobody.
10. **A full nomination can be asked for names that it can't take.** With 500 names it says "Needs more
    names", and refuses another until someone who's yet to answer is struck.
11. **A missed call can't always be removed on the page.** Tam misses Cy, and is then named on Cy's only
    nomination. Tam can no longer open that call, so the mistake and its note stay. It's no longer a try.
12. **Removing a member removes other people's missed calls to them.** This is the second open question.

## 2027-01-09, a second review, of 397e0d4
I looked where the review above didn't, and found three more bugs, each seen on the page in Chromium. None
miscounts the names that were saved, but the first can save a wrong one. The code hasn't changed since
that review, so its bugs and questions still stand.

### What I tried
- **Accounts and mail:** inviting again, disabling and withdrawing, an expired invitation, 13 odd addresses,
  a relay that's down across a kill or refuses an address, and adding an officer by ADMIN_EMAIL.
- **Saved data:** a file that's cut short or damaged, a missing folder, and a second server on one folder
  each stop it from starting, with a reason. A linked folder works. I also changed each earlier release's
  election and killed the server, and all three came back the same.
- **The page:** the member pickers by keyboard and clipboard, the register's sorting, filters and pages,
  reloading, going back, going offline, eight more tabs, and signing out in another. Also being named or
  demoted with a screen open, a refused Undo, and names closing while a dialog is open.
- **Size:** 100,000 members whose 300 branches are spelled in another case were imported in 1.9 s. With
  19,000 calls on the list, "No answer" reached the next call in 0.4 s.

### Bugs, worst first
**1. Pressing Enter after pasting supporters' numbers adds a member who wasn't pasted.**
- Input: the register has Wes (1), Ada (2), Bob (3), Cy (4), Di (5) and Val (6). In "Enter a nomination",
  choose Val, paste `2, 3, 4` or a spreadsheet's column of those into "Supporters", and press Enter.
- Right: Val's nomination names Ada, Bob and Cy. The field says "paste their membership numbers", and
  nobody typed or chose Wes.
- Seen: the paste opens a list of the register's first members, with Wes highlighted, and Enter adds him
  beside the pasted numbers. The dialog stays open, and a second Enter saves all four. That list also covers
  most of the "Enter it" button, so a click there adds someone else.
- "Add names" does the same. There the extra member was linked to the scrutineer, so both confirmations
  that they had recorded were set aside, and "Ready to declare" went back to "Being checked".
- Likewise, if nobody has the number 13, typing it and Enter picks member 130. On a slow connection, the
  same keys give 13.

**2. For ten seconds after an answer or "No answer", the page wrongly warns that it may not be saved.**
- Input: press "No answer" or "Confirmed" on a call, wait three seconds, and reload.
- Right: no warning. The server has saved it, and the page has already said so and offered "Undo".
- Seen: the browser asks whether to leave, and the new page says "Your last change may not have been saved
  before you left. Please check." That invites recording the missed call again. After 12 s there's no warning.
- It also interrupts ordinary calling. Press "No answer", then "Start the call" on the next member, and
  click their number: the browser asks whether to leave the site. And "Sign out" leaves the session open
  for the rest of the ten seconds, saying "Please keep this page open while your changes are sent".

**3. Sorting the register by branch mixes up branches such as North and North East.**
- Input: Ada and Wes are in North, and Gil and Zed in North East. Press the register's "Branch" heading.
- Right: Ada, Wes, Gil, Zed, so that each branch is together.
- Seen: Ada (North), Gil (North East), Zed (North East), Wes (North). So North seems to end early.

### For the owner to decide
The rules allow each of these, and I saw each happen. None is in the list above.
1. **A scrutineer who joins the society can confirm their own backing.** Sam is truly marked "Not a member".
   A later import adds Sam, and Wes names Sam. Sam records both answers, and Wes is "Ready to declare".
   SPEC.md bars that, but nothing prompts anyone to look at the link again.
2. **An import can put someone else on a valid nomination.** Wes is declared valid, and a sheet then has
   Zoe under Ada's number. The import only reports one member updated, and his page lists Zoe as "Confirmed".
   The dialog had said that its names would be locked. Only the election's history shows the change.
3. **The requirements can be raised after names close, and the closing time can be backdated.** Wes is
   "Ready to declare". The officer closes names as of last month, raises the head count, and declares him
   invalid. He never had a chance to add names, and his own history shows neither change.
4. **Moving a supporter to another branch changes the outcome with no line in that nomination's history.**
   Wes goes from "Ready to declare" to "Needs more names", and its scrutineers can't read the election's.
5. **An old "Asked" hides a new shortfall.** Cy denies, and Val is asked for a name from a new branch. Cy's
   answer is corrected to a yes, and then Bob denies. Val now lacks North instead of South, but still shows
   as "Asked by Sam", and the call list doesn't say to ask her.
6. **Typing a member's whole name may not offer them.** With eight such as Joanne Lee and Kathleen Mann
   ahead of her by number, "Ann Lee" lists those and not her, with no sign that there are more.
7. **A history can't tell two accounts of one name apart.** The officer renames their own account "Sam",
   records a denial, and changes it back. The nomination's history says for good that Sam did it. An officer
   who's added by ADMIN_EMAIL gets the same name as the first, and no line in the election's history.
8. **A branch that has members can't be respelled,** even from "North" to "NORTH". Replacing it is refused
   as a removal, and listing both is refused as a repeat.
9. **A dead invitation still shows as "Invited".** That's so if the relay refused the address, if it has
   expired, or if the account was disabled and then enabled. Until they're invited again, they can't sign in.
