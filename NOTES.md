# Notes

## Open questions
The brief is silent on these. Each has the answer that the app gives today. Each of the first
seven allows a harm, so settle those before a real election.

- **May an officer who is named still set the requirements and the closing time?** Yes. So a
  candidate with one confirmation can lower the counts until they're "Ready to declare". It goes in
  the election's history, which only officers see. The alternative is to leave both to an officer
  whom no nomination names.
- **May an officer who is named invite people, give them their first link, and disable them?** Yes,
  since a lone officer has to be able to bring in another. So they can invite a second address of
  their own as an officer who is "Not a member", and then check and declare their own nomination. It
  all goes in the election's history. The alternative is to have a second officer approve each link.
- **May a nomination that could still qualify be declared invalid?** Yes, once names have closed, and
  with a warning. The closing time can be set in the past and then removed, and the declaration
  stands. So an officer who is a rival can strike out a nomination before any call is made. The
  alternative is to allow it only for one that "Can't qualify", and to keep names closed until it's
  reopened.
- **What if a scrutineer is named on a nomination after recording answers for it?** Those answers
  are set aside, and someone else has to make the calls again. The same happens if their account
  turns out to belong to someone who was named all along. So a candidate can have denials asked
  again, by handing in the name of whoever recorded them. The alternative is to keep the denials.
- **May an officer change a member's details, and have them named afterward?** Yes. Until a member is
  on a nomination, any officer can change their branch or phone number, and the history doesn't say
  what changed. The alternative is to record every change to the register.
- **May a candidate learn who denied backing them?** They aren't told. They do see their totals and
  which branches they lack, which gives away the answer of anyone who is alone in their branch. The
  alternative is to show them only how many more names they need.
- **Do denials count toward the limit of 500 names?** Yes. So a full nomination that's short "Needs
  more names", and can't be given any. The alternative is to count only those who haven't denied it.
- **May a candidate be one of their own supporters?** No.
- **Is the returning officer bound by the rule for scrutineers?** Yes, and further: an officer who
  is named on a nomination can't change or decide it either. Nor can they change the name, branch
  or phone number of one of its supporters, or relink an account so as to change whether it may
  check that nomination. A second officer has to.
- **When can a candidate "no longer qualify"?** When they'd fall short even if everyone still to be
  called said yes. Until names close, the app says to ask them for more. After that, it says that
  they can't qualify.

## Rules that always hold
### Who may see and do what
Everyone is invited by a returning officer. A visitor sees only the sign-in form.

| | Candidate | Scrutineer | Returning officer |
|-|-|-|-|
| See the requirements | Yes | Yes | Yes |
| See a nomination's names and totals | Their own | All | All |
| See who said what, phone numbers, notes and history | No | Yes* | Yes* |
| Record an answer, or take one back | No | Yes* | Yes* |
| Note that a candidate was asked for more names | No | Yes* | Yes* |
| Add or strike names, and decide a nomination | No | No | Yes* |
| Change a supporter's name, branch or phone number | No | No | Yes* |
| Enter a nomination | No | No | Yes |
| Set the requirements, and keep the register and the accounts | No | No | Yes |

\* Not for a nomination in which they are the candidate or a supporter. An officer still sees every
phone number on the register, and whoever starts a call sees that member's.

One call covers several nominations. So the note on a missed call is kept from anyone who may not
check one that names that member, or named them when it was written, unless they wrote it. They
still see that the call was missed.

### Counting
- A member counts once per candidate, and a candidate has one nomination.
- A nomination qualifies only when its confirmed supporters meet both the head count and the branch
  count.
- A nomination is declared valid only if it qualifies, and it qualifies for as long as it's valid.
- A nomination that qualifies is never declared invalid.
- Nobody is told that a candidate needs more names while the names that they gave could be enough.
- A call is listed under "Could matter" exactly when its answer could still decide whether an open
  nomination qualifies, for everyone who may make it.

### Impartiality
- Nobody records an answer for a nomination in which they are the candidate or a supporter.
- Nobody checks or decides a nomination until their account is linked to their entry on the register, or marked
  as not a member's.
- No answer counts if whoever recorded it is now named on that nomination.
- Nobody takes back an answer for a nomination that names them, or makes a change that sets one aside.
- Nobody changes their own link once it's set, or relinks an account out of being barred from a
  nomination that names them.

### The record
- An answer is never overwritten. It has to be taken back first, with a reason.
- A name that has an answer can't be struck, and a denial that's taken back stays in the history.
- A decided nomination's names and answers don't change until it's reopened.
- Every change to a nomination or its answers adds to its history, and history is never changed.
  Each line keeps the name that its author had at the time, unless an earlier release saved it.

## Other rules
- A server runs one election. The next one starts with a new data folder.
- A member may back any number of candidates, and one call asks about all of them.
- The branch count can't be more than the head count, or than the number of branches.
- The requirements can't change while a nomination stands declared valid or invalid, and nor can the
  branch of one of its supporters. The officer reopens it first.
- Once names have closed, no nomination or name can be added, but calls go on. The officer can move
  the closing time, and that goes in the election's history.
- A nomination can be declared invalid only after names have closed. That includes one that's still
  being checked, and the officer is then warned that it could still qualify.
- A nomination can be marked as withdrawn at any time. That takes a reason, as do declaring it
  invalid and reopening it.
- Calls for a candidate who needs more names are on hold, since they can't help until those come.
  An answer can be recorded for any open nomination, whether or not the call was on the list.
- A candidate counts as asked for more names until they give some, or fall further short.
- Starting a call shows the number and reserves that member for ten minutes, so that two people
  don't ring at once. It doesn't stop anyone from recording an answer.
- A member who didn't pick up goes to the end of the call list for an hour.
- Membership numbers ignore case, and leading zeros if they're all digits. Branch names ignore case
  and spacing.
- An import adds members and updates those that it lists. It removes nobody, and saves nothing if
  any line is wrong.
- The election's history, which officers see, has each change to its settings, and to the name,
  branch or phone number of anyone who is on a nomination. It also has each time that an officer
  invites someone or withdraws that, or renames, links, disables, enables or gives a role to an
  account.
- A member who is on a nomination or linked to an account can't be removed, and nor can a branch
  that has members. A member's missed calls are removed with them.
- A nomination has at most 500 names.
