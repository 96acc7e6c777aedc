# Notes

## Open questions
Each has the answer that the app gives today.

- **Where does "Next call" go from a call that was already started when it was opened,** as after a reload?
  From its usual place, though the list shows it at the top. Going from the top would offer some people twice
  before others once. The alternative is to stop showing a started call at the top.
- **Should "Next call" go round those who were just missed, while one other person is left?** No. From that
  person it offers the first who was missed, and from there it goes back, since it passes over the missed
  whenever it can. The rest can be opened from the list. The alternative is to offer them all in turn.

## Rules that always hold
### Who may see and do what
Everyone is invited by a returning officer. A visitor sees only the sign-in form.

| | Candidate | Scrutineer | Returning officer |
|-|-|-|-|
| See the requirements | Yes | Yes | Yes |
| See a nomination's names and totals | Their own | All | All |
| See who said what, phone numbers, notes and history | No | Yes* | Yes* |
| See who wasn't reached and anyone's tries, or press "Try again" | No | Yes* | Yes* |
| Record an answer, or take one back | No | Yes* | Yes* |
| Remove a missed call | No | Their own | Their own |
| Note that a candidate was asked for more names | No | Yes* | Yes* |
| Add or strike names, and decide a nomination | No | No | Yes* |
| Change a supporter's name, branch or phone number | No | No | Yes* |
| Change the candidate's name | No | No | Yes* |
| Enter a nomination | No | No | Yes |
| Change the requirements or the closing time | No | No | Yes† |
| Set the title and the branches, and keep the register and the accounts | No | No | Yes |

\* Not for a nomination in which they are the candidate or a supporter. An officer still sees every
phone number on the register, and whoever starts a call sees that member's.

† Only if they may decide every nomination that has been entered, including withdrawn ones. That shuts
out a candidate, a supporter, and an officer who isn't linked yet. With none entered, any officer may.
The requirements are the head count, the branch count, the tries and the hours between tries.

One call covers several nominations. So the note on a missed call is kept from anyone who may not
check one that names that member, or named them when it was written, unless they wrote it.

Whoever may ring a member sees each of that member's missed calls, even one that's a try on a nomination
that they may not check.

### Counting
- A member counts once per candidate, and a candidate has one nomination.
- A candidate is never one of their own supporters.
- A nomination qualifies only when its confirmed supporters meet both the head count and the branch
  count.
- A nomination is declared valid only if it qualifies, and it qualifies for as long as it's valid.
- A nomination can't qualify when names have closed, and it would fall short even if everyone still to
  be called said yes. Until names close, one that would fall short needs more names.
- No nomination is declared invalid while it could still qualify, and names never open again while one
  stands invalid.
- Nobody is told that a candidate needs more names while the names that they gave could be enough.
- A call is listed under "Could matter" exactly when its answer could still decide whether an open
  nomination qualifies, for everyone who may make it.
- While nothing else changes, "Next call" gets round to everyone whom it may offer before it offers anyone
  twice, whether or not calls are started.
- On an open nomination, a supporter is not reached exactly when they have no answer and enough tries
  count.
- Someone who's not reached counts as unable to confirm, in each of these rules about what could still
  qualify. That's never shown or totalled as a denial.
- Not being reached never helps a nomination qualify, and never stops an answer from being recorded.

### Impartiality
- Nobody records an answer for a nomination in which they are the candidate or a supporter.
- Nobody checks or decides a nomination until their account is linked to their entry on the register, or marked
  as not a member's.
- No answer counts if whoever recorded it is now named on that nomination.
- No try counts on an open nomination that names whoever made it.
- Nobody takes back an answer for a nomination that names them, or makes a change that sets one aside.
- An officer who is named on a nomination doesn't change or decide it, or change the name, branch or
  phone number of one of its supporters. Nor do they relink an account so as to change whether it may
  check that nomination. A second officer has to.
- Nobody changes the name of the candidate on a nomination that names them, even a withdrawn one, by hand
  or by import.
- Nobody changes the requirements or the closing time while a nomination names them.
- Nobody changes their own link once it's set, or relinks an account out of being barred from a
  nomination that names them.

### The record
- An answer is never overwritten. It has to be taken back first, with a reason.
- A name that has an answer can't be struck, and a denial that's taken back stays in the history.
- A name that's not reached can't be struck, and once names have closed, no name can be.
- A decided nomination's names and answers don't change until it's reopened, and nor does who wasn't
  reached.
- A nomination's history records each move between "Yet to answer" and "Not reached", and why.
- Every change to a nomination or its answers adds to its history, and history is never changed.
  Each line keeps the name that its author had at the time, unless an earlier release saved it.
- Nobody's details on the register change without a line in the history.
- Nobody removes a missed call that someone else recorded, unless its member is removed from the register.
- Removing a missed call leaves every other one, and the tries that those made.
- Removing a missed call never changes an answer, or makes anyone not reached.
- An import that succeeds has saved a member for every line below the headings, apart from blank ones.

## Other rules
- A server runs one election. The next one starts with a new data folder.
- A member may back any number of candidates, and one call asks about all of them.
- The branch count can't be more than the head count, or than the number of branches.
- The requirements can't change while a nomination stands declared valid or invalid, and nor can the
  branch of one of its supporters. The officer reopens it first.
- The Election screen tells an officer who can't change the requirements or the closing time, and says
  why. A save that's refused changes nothing.
- Once names have closed, no nomination or name can be added, but calls go on.
- Only a nomination that "Can't qualify" may be declared invalid, and the page offers it for no other.
  A declaration that an earlier release saved stands until it's reopened, even if this would refuse it.
- While a nomination stands invalid, the closing time can't be removed or moved into the future. The
  officer reopens it first. The time can be moved to another that's past.
- An election that an earlier release saved with names open and a nomination invalid keeps its closing
  time, so other candidates can still add names. Until that nomination is reopened, the time can only
  be changed to a past one.
- An officer who is named may still invite people, give them their first link, and disable them.
- If someone is named on a nomination after recording answers for it, or is linked to a member who is
  named, those answers are set aside. Someone else has to make the calls again.
- A candidate isn't told who denied backing them, but sees their totals and which branches they lack.
- A nomination can be marked as withdrawn at any time, by any officer whom it doesn't name, even a
  rival. That takes a reason, as do declaring it invalid and reopening it. If it stood invalid, names
  can then be opened again.
- Calls for a candidate who needs more names are on hold, since they can't help until those come.
  An answer can be recorded for any open nomination, whether or not the call was on the list.
- A candidate counts as asked for more names until they give some, or fall further short.
- Starting a call shows the number and reserves that member for ten minutes, so that two people
  don't ring at once. It doesn't stop anyone from recording an answer.
- A member who didn't pick up goes to the end of the call list, for an hour from their latest missed call
  that hasn't been removed.
- "No answer" and "Next call" go on down the list and then from the top. They go from the place that the
  member had when their call was opened, and in the order that the list had then, whatever has been done on
  the call since. Someone who has since been added, or freed by a colleague, takes their usual place.
- They pass over anyone who was missed in the last hour, unless there's nobody else to offer. Any member can
  be opened from the list. "No answer" also passes over the calls that stop mattering if it leaves a
  candidate short.
- The list shows a call that you've started at the top, but "No answer" and "Next call" go by its usual
  place, even if it was started before this call was opened. Members of the same name go by their numbers.
- "Undo" is offered for ten seconds after an answer or "No answer", even after moving on. Leaving the page
  meanwhile brings no question, warning or wait. Those are only for a change that's still on its way, or that
  a dialog is still asking about.
- In a field that picks members, Enter picks nobody while nothing is typed, and after a number it picks that
  member or nobody. After part of a name it picks the first who's suggested, if it's part of theirs. Words that
  all have digits in them are taken for numbers. A click or the arrow keys pick anyone on the list.
- In "Supporters", the list begins with "Nobody", or with just what was typed, when Enter would pick no member.
  A number that nobody has is refused on saving. A list of suggestions never covers a dialog's buttons.
- Membership numbers ignore case, and leading zeros if they're all digits. Branch names ignore case
  and spacing.
- An import adds members and updates those that it lists. It removes nobody, and saves nothing if
  any line is wrong. A refusal names the line where the row begins. A line of empty cells counts as blank.
- The election's history, which officers see, has each change to its settings, and to any member's
  name, branch or phone number, by hand or by import. A new member adds no such line, even under the
  number of one who was removed, and nor does a row that changes nothing. It also has each removal and
  import, and each time that an officer invites someone or withdraws that, or renames, links, disables,
  enables or gives a role to an account.
- A member who is on a nomination or linked to an account can't be removed, and nor can a branch
  that has members. A member's missed calls are removed with them, even those that other people recorded.
- A nomination has at most 500 names, and those who denied it or weren't reached count toward them.

### Tries
- "Tries" is from 1 to 10, and at first 3. "Hours between tries" is from 0 to 72, and at first 1. A
  change to either applies at once, to earlier tries too.
- Each supporter has their own tries on each nomination. A "No answer" is a try on every open
  nomination that names the member, lacks their answer, and that the caller may check, even one on
  which they're already not reached. Calls that were missed before there were tries aren't tries.
- The first try counts, and then each that comes at least the set hours after the last that counted.
- Tries are set aside for good if whoever made them is named later, or is linked to a member who is.
- A supporter's tries start again from none when the digits of their phone number change, their answer
  is taken back or set aside, or their name is struck. They also do if someone presses "Try again" and
  gives a reason, which is only for a supporter who's not reached. Their call still lists every missed call.
- A phone number's digits are compared in order, and by their value in any script. Nothing else in it
  counts, even a "+" or a letter. The election's history still has every change to it.
- A nomination that isn't open keeps its tries, and the two settings that it was decided under. A new
  phone number, setting or link is still saved, and a missed call is still removed. The nomination
  catches up when it's reopened, even if the number or the link has been changed back.
- A try, or a change to someone's tries, adds to the history only if it moves them.
- Someone who's not reached can still give their answer, even after names close.
- The call list's tabs are "Could matter", "On hold", "Not reached" and "Not needed". A member is in the
  first that any of their questions on open nominations belongs to, and their call asks them all.
- For a supporter who's yet to answer, the call and the nomination's page show how many tries count,
  and when the next would, if that's still ahead.
- The totals say how many weren't reached, and so does the dialog that declares a nomination invalid.

### Removing a missed call
- "Undo" is offered after "No answer", and a member's call has "Remove" on each missed call that the
  viewer recorded. They do the same thing, but "Remove" asks first. There's no reason or time limit.
- The missed call and its note leave the member's call, and the list's "tried 4 times".
- Its try goes from every open nomination on which it's still one, and the rest are counted afresh. A supporter
  who's left with too few is "Yet to answer" again. No history has a line for a removal that moves nobody.
- A nomination that has been decided keeps the try until it's reopened, though the call goes at once. Nobody
  is told that a declaration rests on a call that has gone.
- Removing one that has already gone is refused.
- Those that earlier releases saved can be removed too. If one person made several to a member in the same
  millisecond, the tries that are left from those are taken to be the latest calls'.
- If the server's clock has been set back, the tries that are left could count for more. A removal that
  would then make someone not reached is refused.
