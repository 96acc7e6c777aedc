# Notes

## Rules that always hold
### Who may see and do what
Everyone is invited by a returning officer. A visitor sees only the sign-in form, and a request to join is refused.

A nomination **names** its candidate and its supporters. A scrutineer or an officer **may check** one that doesn't
name them, once their account is linked to their entry on the register, or marked as not a member's. The
**requirements** are the head count, the branch count, the tries and the hours between tries.

| | Candidate | Scrutineer | Returning officer |
|-|-|-|-|
| See the requirements | Yes | Yes | Yes |
| See a nomination's names and totals | Their own | All | All |
| See who said what, who wasn't reached, tries, phone numbers, notes and history | No | Yes* | Yes* |
| Record an answer, take one back, or do anything that sets one aside | No | Yes* | Yes* |
| Press "Try again", or note that the candidate was asked for more names | No | Yes* | Yes* |
| Remove a missed call | No | Their own | Their own |
| Add or strike names, and decide a nomination | No | No | Yes* |
| Change the candidate's name, or a supporter's name, branch or phone number, by hand or by import | No | No | Yes* |
| Relink an account so as to change whether it may check a nomination | No | No | Yes* |
| Change the requirements or the closing time | No | No | Yes† |
| Enter a nomination, set the title and the branches, and keep the rest of the register and the accounts | No | No | Yes |

\* Only if they may check that nomination, even once it's withdrawn. † Only if they may check every nomination,
including withdrawn ones. With none entered, any officer may.

- Nobody changes their own link once it's set.
- An officer sees every phone number on the register, and whoever starts a call sees that member's.
- Whoever may ring a member sees each of that member's missed calls, even one that's a try on a nomination that
  they may not check. But one call covers several nominations, so its note is kept from anyone who may not check
  one that names that member, or named them when it was written, unless they wrote it.
- No answer counts on a nomination that names whoever recorded it, and no try counts on an open one that names
  whoever made it. If they're named later, or linked to a member who is, those are set aside for good.

### Counting
- A member counts once per candidate. A candidate has one nomination, and is never one of its supporters.
- A nomination qualifies only when its confirmed supporters meet both the head count and the branch count. It's
  declared valid only if it qualifies, and it qualifies for as long as it's valid.
- A nomination is short when it wouldn't qualify even if everyone who's yet to answer said yes. It then "Needs more
  names" until names close, and "Can't qualify" after that. No other is said to need more names.
- Only a nomination that "Can't qualify" is declared invalid, and names never open again while one stands invalid.
- On an open nomination, a supporter is not reached exactly when they have no answer and enough of their tries count.
  They count as unable to confirm, but are never shown or totalled as a denial. That never helps a nomination
  qualify, and never stops their answer from being recorded, even after names close.
- A call is listed under "Could matter" exactly when its answer could still decide whether an open nomination
  qualifies, for everyone who may make it.
- While nothing else changes, "Next call" gets round to everyone whom it may offer before it offers anyone twice,
  whether or not calls are started.

### The record
- An answer is never overwritten. It has to be taken back first, with a reason.
- A name can't be struck if it has an answer or is not reached. Once names have closed, none can be struck or added,
  and no nomination can be entered.
- A decided nomination's names and answers don't change until it's reopened, and nor does who wasn't reached.
- A nomination's history has every change to it or its answers, and each move between "Yet to answer" and "Not
  reached", with why. The election's history has every change to a member's details.
- History is never changed, and each line keeps the name that its author had at the time.
- A missed call is removed only by whoever recorded it, or with its member. Removing one leaves the others and their
  tries, changes no answer, and makes nobody not reached.
- An import saves a member for every line below the headings, apart from blank ones, or else saves nothing.

## Other rules
### The election
- A server runs one election. The next one starts with a new data folder.
- The branch count can't be more than the head count, or than the number of branches.
- While a nomination stands valid or invalid, the requirements can't change, and nor can the branch of one of its
  supporters. While one stands invalid, the closing time can only be moved to another that's past.
- The Election screen tells an officer who can't change the requirements or the closing time, and says why. A save
  that's refused changes nothing.
- The election's history, which officers see, has each change to its settings, and a line for each name, branch or
  phone number that changes. A new member adds none, even under the number of one who was removed. It also has each
  removal and import, and each time that an officer invites someone or withdraws that, or renames, links, disables,
  enables or gives a role to an account.

### The register
- Membership numbers ignore case, and leading zeros if they're all digits. Branch names ignore case and spacing.
- An import adds members and updates those that it lists, and removes nobody. A refusal names the line where the
  row begins. A line of empty cells counts as blank.
- A member who is on a nomination or linked to an account can't be removed, and nor can a branch that has members.
- In a field that picks members, Enter picks nobody while nothing is typed, and after a number it picks that member
  or nobody. After part of a name it picks the first who's suggested, if it's part of theirs. Words that all have
  digits in them are taken for numbers. A click or the arrow keys pick anyone on the list, which never covers a
  dialog's buttons.
- In "Supporters", the list begins with "Nobody", or with just what was typed, when Enter would pick no member. A
  number that nobody has is refused on saving.

### Nominations
- A member may back any number of candidates, and one call asks about all of them.
- Withdrawing a nomination, declaring it invalid and reopening it each take a reason. It can be withdrawn even once
  it's declared, and if it stood invalid, names can then be opened again.
- A candidate counts as asked for more names until they give some, or fall further short.
- The totals say how many weren't reached, and so does the dialog that declares a nomination invalid.

### Calls
- The call list's tabs are "Could matter", "On hold", "Not reached" and "Not needed". A member is in the first that
  any of their questions on open nominations belongs to. Calls for a candidate who needs more names are on hold.
- An answer can be recorded for any open nomination, whether or not the call was on the list.
- Starting a call shows the number and reserves that member for ten minutes, so that two people don't ring at once.
  It doesn't stop anyone from recording an answer.
- The list shows a call that you've started at the top. A member who didn't pick up goes to the end, for an hour from
  their latest missed call that hasn't been removed. Members of the same name go by their numbers.
- "No answer" and "Next call" go on down the list and then from the top. They go from the place that the member had
  when their call was opened, and in the order that the list had then, whatever has been done on the call since.
  Someone who has since been added, or freed by a colleague, takes their usual place.
- They go by a started call's usual place, and not the top, even if it was started before it was opened, as after a
  reload. Otherwise some people would come twice before others came once.
- They pass over anyone who was missed in the last hour, unless there's nobody else to offer. So while one other
  person is left, "Next call" goes back and forth between them and the first who was missed, and the rest are opened
  from the list. "No answer" also passes over the calls that stop mattering if it leaves a candidate short.
- "Undo" is offered for ten seconds after an answer or "No answer", even after moving on. Leaving the page meanwhile
  brings no question, warning or wait. Those are only for a change that's still on its way, or that a dialog is still
  asking about.

### Tries
- "Tries" is from 1 to 10, and at first 3. "Hours between tries" is from 0 to 72, and at first 1. A change to either
  applies at once, to earlier tries too.
- Each supporter has their own tries on each nomination. A "No answer" is a try on every open nomination that names
  the member, lacks their answer, and that the caller may check, even one on which they're already not reached.
- The first try counts, and then each that comes at least the set hours after the last that counted. For a supporter
  who's yet to answer, the call and the nomination's page show how many count, and when the next would, if that's
  still ahead.
- A supporter's tries start again from none when the digits of their phone number change, their answer is taken back
  or set aside, or their name is struck. They also do if someone presses "Try again" and gives a reason, which is
  only for a supporter who's not reached. None of that removes a missed call.
- A phone number's digits are compared in order, and by their value in any script. Nothing else in it counts, even a
  "+" or a letter.
- A missed call has "Remove" for whoever recorded it, with no reason or time limit. That does what "Undo" does, but
  asks first. The call and its note leave the member's call and the list's "tried 4 times", its try goes from every
  open nomination, and the rest are counted afresh. Removing one that has already gone is refused.
- If the server's clock has been set back, the tries that are left could count for more. A removal that would then
  make someone not reached is refused.
- A nomination that isn't open keeps its tries, and the two settings that it was decided under. When it's reopened, it
  catches up with any new phone number, setting, link or removed call, even if the number or the link has been
  changed back.
- A try, or a change to someone's tries, adds to the history only if it moves them.

### What an earlier release saved
- A declaration stands until it's reopened, even if it would now be refused. If that left a nomination invalid with
  names open, other candidates can add names until the closing time.
- A line of history that was saved without its author's name shows the name that they have now.
- Calls that were missed before there were tries aren't tries. If one person made several tries to a member in the
  same millisecond, those that are left are taken to be the latest calls'.
