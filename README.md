# Did You Back This Nominee

A call list for the people who check a society's election. Each candidate must be backed by a set
number of members from several branches, and scrutineers phone the named supporters to make sure.

- **Nominations** shows who has enough, who must be asked for more names, and who can't qualify.
- **Calls** picks out the calls that could still change an outcome, with the decisive ones first.
  One call covers every nomination that names a member, and two people don't ring them at once.
  After a set number of tries, a supporter is "Not reached", and no longer counts as able to confirm.
  Whoever recorded a missed call by mistake can undo it, or remove it later.
- **The returning officer** sets the requirements, imports the register, enters the nominations and
  declares them. Each nomination keeps a history that nobody can edit.
- **Candidates** can be invited to follow their own totals.

[NOTES.md](NOTES.md) has the rules, and the questions that are still open.

## What a returning officer should know
The app keeps an officer who is a candidate or a supporter from checking or deciding that nomination,
and from changing the requirements or the closing time. Have an officer whom no nomination names, since
nobody else can change those once nominations are in. These limits remain:
- **An officer who is named can still invite people, and give them their first link.** So they could
  invite a second address of their own as an officer who is "Not a member", and use it to change the
  requirements, or to check and declare their own nomination. They can also demote or disable any other
  officer. It all goes in the election's history, so make sure that you know who each account is.
- **An officer can withdraw a rival's nomination.** Any officer whom it doesn't name can, at any time,
  even one who is standing. It takes a reason, which goes in its history, and it can be reopened.
- **"No answer" is taken on trust.** Anyone who may check a nomination can give up on a supporter by
  pressing it often enough, even a rival. The call lists who did and when, so look before you declare a
  nomination invalid. "Try again" starts the tries afresh.
- **A missed call can be removed at any time by whoever recorded it.** That's only in a history if it
  makes someone "Yet to answer" again. A decided nomination goes on counting the try until it's reopened,
  and you aren't told. So a supporter there can be "Not reached" with too few missed calls listed, and
  reopening it puts that right.
- **Answers are set aside if whoever recorded them is named later.** So a candidate can have denials
  asked again, by handing in the name of the scrutineer who recorded them. The nomination's history
  keeps what was said. The same goes for tries. Nobody can name a scrutineer who isn't a member.
- **A candidate's totals can give away an answer.** They aren't told who denied backing them, but they
  see their totals and which branches they lack. That shows the answer of anyone who is their only
  supporter in a branch, and they may work out others from when the totals move. So don't promise a
  supporter that their answer is secret. The totals can give away who wasn't reached in the same way,
  and so can the missed calls that someone sees if they ring that member for another candidate.
- **Denials count toward a nomination's 500 names,** and so do those who weren't reached. So a full
  nomination that's short says "Needs more names", but can't be given any unless you strike some who
  are yet to answer.

## Starting it
It needs Stet, and Node 22.15 or later.

    ADMIN_EMAIL=you@example.com ADMIN_PASSWORD=a-long-password stet run --watch

Open http://127.0.0.1:8081 and sign in as that returning officer. The first screen lists the steps
for setting up. Everyone else is invited by email, which `stet run` prints instead of sending.

    stet prove              # proves the claims
    stet test --scripts     # runs the tests, and a large election on the built server
    stet test --browser     # runs the page's tests in Chromium, with one more for a phone's layout

The counting is in share/tally.stet. In src/, state.stet lists the data and its rules,
access.stet says who may see and do what, and tries.stet when to give up on someone. The page is in site/.

## What's proved, and what's tested
**Proved of the counting,** for any saved election and any way that the remaining calls go:
- Each supporter is counted once, with their branch on the register and the answer that's saved for
  that candidate. Recording saves the answer that was given, and changes no other.
- A nomination qualifies exactly when its confirmed supporters meet both the head count and the
  branch count. It's short of names exactly when no answers to the remaining calls would qualify it.
  Someone who's not reached isn't among the remaining calls, here or below.
- On an open nomination, a supporter is not reached exactly when they have no answer and enough of
  their saved tries count, by the current settings. The first counts, and then each that comes at
  least the set hours after the last that counted.
- Giving up on supporters never changes whether a nomination qualifies, or adds to its denials.
- The step that turns a missed call into tries adds one on each open nomination that names the member,
  lacks their answer and that the caller may check, and on no other. That "No answer" takes that step,
  and when tries start again, are only tested.
- An answer is accepted from anyone who may check an open nomination, for any of its supporters who has
  none, whatever their tries and whether or not names have closed.

**Proved of removing a missed call:**
- It removes that call and no other, changes no answer, and leaves the tries that other calls made. The
  proof lets off a try that an earlier release saved with the same caller and time, so that's only tested.
- Nothing in that step stops a scrutineer or an officer from removing their own, such as its age or a
  decision, if the member is on the register and their tries are in order of time.
- While tries are in order of time, losing some never makes more of them count. If the clock has been set
  back they may not be, so that a removal makes nobody not reached is also checked on every call.

**Proved of what the server sends:**
- The overview has every nomination for a scrutineer or an officer, and only their own for a
  candidate. The same goes for who can open one. Its totals are those of the counting above.
- A nomination is shown as valid, invalid or withdrawn exactly when the officer has said so. An open
  one is "Ready to declare" exactly when it qualifies. If it's short, it "Needs more names" until
  names close, and "Can't qualify" after that. Otherwise it's "Being checked".
- A nomination's page gives each supporter's answer, or that they're not reached, as counted above,
  if it gives it at all. Someone who may not check it gets no answers, tries or history there.
- The call list has a member under "Could matter" exactly when their answer could still decide an
  open nomination that the caller may check, on the names that it has. Nobody is listed twice.

These stop at the reply, so how the page draws it is only tested. They say nothing of a request
that's refused, so it's also only tested that a fair one is accepted.

**Proved of the next call that the page picks** from its list: there's one whenever another call could
matter and no colleague is making it. It's to someone who is marked as just missed only if all those
others are too. Marking them for an hour, going on in the list's order, and dropping the calls that a
"No answer" has just put on hold are only tested.

**Proved of every change that the server can save:**
- An answer is recorded or taken back only by a scrutineer or an officer whose account is linked, and
  isn't linked to the candidate or a supporter. The same goes for having one set aside. It's recorded
  in their own name, and is never overwritten.
- Once an account is linked to someone who is named on a nomination, only a person who may check that
  nomination can relink it to someone who isn't.
- A nomination is declared valid only if it qualifies. It's declared invalid only if names have closed
  and no answers to the remaining calls would qualify it.
- The requirements don't change while a nomination stands declared. While one stands invalid, the
  closing time is only changed to one that has already come.
- The head count, the branch count, the tries, the hours between them and the closing time are changed
  only by an officer whom no nomination names, even a withdrawn one. Once there's a nomination, their
  account has to be linked.
- A nomination's tries are added, removed, set aside or started again only by someone who may check it.
- A missed call is never edited. Only whoever recorded it removes it, unless it goes with its member.
- No name is struck after names close, or while it's not reached.
- Only an officer changes the election's settings, the register or a nomination. Once a nomination is
  entered, only one whom it doesn't name changes it, or any of its supporters' details.
- No name is added after names close, a decided nomination's names and answers don't change, and no
  line of history is edited or removed.

The proofs about setting aside take it that nobody is already named whose answers or tries still
stand. That's checked as below, though for tries only on open nominations. The one about relinking leaves out an account that has no link, as when it's new or
its invitation has been withdrawn. None of these covers rows that an earlier release saved.

**Proved of saving a member,** which the form and the import both use: it adds one line to the
election's history for each of their name, branch and phone number that changes, and none for a new
member.

**Proved of who reads what:**
- The functions that read who said what, or a nomination's history, do so only for a scrutineer or an
  officer whom that nomination doesn't name.
- The note on a missed call is given only to its writer, and to those who may check every nomination
  that names that member or is saved as having named them at the time.

The compiler checks that nothing else reads those, apart from the function that adds up the totals.
That no total, order or refusal gives one away is only tested.

**Checked on every change,** which is refused if it breaks one:
- A valid nomination still qualifies, and an invalid one still doesn't. No answer stands if its
  recorder is named, and a name that has an answer isn't struck.
- No try counts on an open nomination that names whoever made it, and only a supporter who has no
  answer has tries. A decided nomination's tries count as they did when it was decided.
- Removing a missed call changes no answer and makes nobody not reached. Its tries go too, or on a decided
  nomination are marked to go when it's reopened. For an earlier release's tries, that's only tested.
- A change that moves anyone between "Yet to answer" and "Not reached" adds to that nomination's history.
- Every candidate and supporter is on the register, and a removed member's phone number and calls go
  with them.
- Nobody backs themselves or changes their own link, and calls are made in the caller's own name.
- Each change to a nomination, to the settings, or to an account's name, role or link adds to a
  history. The election's gains at least as many lines as there are members' details that changed.

**Only tested:**
- What hangs on a call, its place in the order, which of the other three tabs it's in, and the
  questions on its card. Also how many more names are wanted, reserving a call, importing, saving who
  had named a member when a call was missed, and the rest of the page.
- When tries start again, including which changes to a phone number do it. Also catching up on reopening,
  that each move gets a line of its own, and the tries so far that the page shows.
- What each line of history says, that it's always shown under the same name, and that disabling an
  account adds one.
- That elections which earlier releases saved still open. test/earlier_election has a declaration that
  would now be refused, test/earlier_misses has missed calls that aren't tries, and test/earlier_tries has
  tries that don't say which missed call made them.
- That two spellings of a membership number or a branch count as one.
- Secrets. A scene is played twice, with a different answer, missed supporter, phone number, email
  address or note, and those who mustn't know have to be sent just the same by every route. For answers,
  tries and notes, they include an officer who is named.
- The counting is compared with a plain model. So is the server, on random steps by three people on
  two nominations, down to each supporter's tries, and which tab of each person's call list they're in.

**Taken on trust:** that the register lists each person once and truly, and that officers link each
account to its true owner. The proofs assume that Stet's store works as it says, and that the server's
clock isn't set back.

## Stet's parts
The page uses the look, extra/data_table, icons, avatars, and the dialog, toast, tab, menu, tooltip,
combobox and relative time widgets. It leaves out these:
- uploads, since an import is one file whose mistakes belong in its form, and not in a queue.
- extra/panes, since the look's `split` is enough for a list beside one call.
- shortcuts, so that a stray key can't record an answer.
- extra/data_table for the overview and the call list, whose order is their point, and whose rows are
  cards and links.

## Putting it online
Stet's pages are experimental, and `stet doc KNOWN.pages` lists their known bugs.

For a hosting service, run `stet release --verify --target x86_64-linux-gnu` and then `stet deploy docker`, which adds a Dockerfile and out/backup. Ship everything in out/, and give it these settings. `stet doc DEPLOY BACKUPS` has the rest.
- HOST=0.0.0.0 serves other machines, and PORT is 8080 by default. HOSTS lists the names that people call it by, separated by commas, such as nominations.example.com or a router's nas.lan or nas.fritz.box. The server refuses any other, apart from an address or a local name such as localhost.
- STET_BEHIND_PROXY=https says that a proxy in front of it handles TLS. With no proxy, as on a local network, set it to `none`. Passwords and cookies then travel unencrypted.
- DATA is the folder that it saves in, which has to be on a disk that lasts. After the first start, set DATA_THERE=1, so that it won't start empty if that disk is missing. Back it up with `out/backup --from FOLDER --to NEW_FOLDER`, and never with cp.
- A release from before missed calls could be removed won't start on data that this one has saved, so back it up before you upgrade.
- Each detail that an import changes adds a line of history, which stays in memory. Changing every detail of 20,000 members takes the server to about 130 MB, and of 100,000 to about 500 MB.
- ADMIN_EMAIL and ADMIN_PASSWORD add a returning officer. Use an address that's yours, since its mail can reset the password. If no officer can sign in, a new address adds another.
- SMTP is the mail relay's HOST:PORT, and SMTP_LOGIN is user:password@HOST if it needs a login. MAIL_FROM is the sender's address, and SITE_URL is where a mail's links lead.
