# Did You Back This Nominee

A call list for the people who check a society's election. Each candidate must be backed by a set
number of members from several branches, and scrutineers phone the named supporters to make sure.

- **Nominations** shows who has enough, who must be asked for more names, and who can't qualify.
- **Calls** picks out the calls that could still change an outcome, with the decisive ones first.
  One call covers every nomination that names a member, and two people don't ring them at once.
  After a set number of tries, a supporter is "Not reached", and no longer counts as able to confirm.
  Whoever recorded a missed call by mistake can undo it, or remove it later.
- **The returning officer** sets the requirements, imports the register, enters the nominations and
  declares them. Each nomination keeps a history that nobody can edit.
- **Candidates** can be invited to follow their own totals.

[NOTES.md](NOTES.md) has the rules, and the questions that are still open.

## What a returning officer should know
The app keeps an officer who is a candidate or a supporter from checking or deciding that nomination,
and from changing the requirements or the closing time. Have an officer whom no nomination names, since
nobody else can change those once nominations are in. These limits remain:
- **An officer who is named can still invite people, and give them their first link.** So they could
  invite a second address of their own as an officer who is "Not a member", and use it to change the
  requirements, or to check and declare their own nomination. They can also demote or disable any other
  officer. It all goes in the election's history, so make sure that you know who each account is.
- **An officer can withdraw a rival's nomination.** Any officer whom it doesn't name can, at any time,
  even one who is standing. It takes a reason, which goes in its history, and it can be reopened.
- **"No answer" is taken on trust.** Anyone who may check a nomination can give up on a supporter by
  pressing it often enough, even a rival. The call lists who did and when, so look before you declare a
  nomination invalid. "Try again" starts the tries afresh.
- **A missed call can be removed at any time by whoever recorded it.** That's only in a history if it
  makes someone "Yet to answer" again. A decided nomination goes on counting the try until it's reopened,
  and you aren't told. So a supporter there can be "Not reached" with too few missed calls listed, and
  reopening it puts that right.
- **Answers are set aside if whoever recorded them is named later.** So a candidate can have denials
  asked again, by handing in the name of the scrutineer who recorded them. The nomination's history
  keeps what was said. The same goes for tries. Nobody can name a scrutineer who isn't a member.
- **A candidate's totals can give away an answer.** They aren't told who denied backing them, but they
  see their totals and which branches they lack. That shows the answer of anyone who is their only
  supporter in a branch, and they may work out others from when the totals move. So don't promise a
  supporter that their answer is secret. The totals can give away who wasn't reached in the same way,
  and so can the missed calls that someone sees if they ring that member for another candidate.
- **Denials count toward a nomination's 500 names,** and so do those who weren't reached. So a full
  nomination that's short says "Needs more names", but can't be given any unless you strike some who
  are yet to answer.
- **An import takes one row to a line.** A sheet is refused if any cell runs over several lines, even in
  the headings or in a column that's ignored, such as an address. Two ditto marks (") make such a cell.
  Take out the marks and line breaks, or delete that column, and import it again.

## Starting it
It needs Stet, and Node 22.15 or later.

    ADMIN_EMAIL=you@example.com ADMIN_PASSWORD=a-long-password stet run --watch

Open http://127.0.0.1:8081 and sign in as that returning officer. The first screen lists the steps
for setting up. Everyone else is invited by email, which `stet run` prints instead of sending.

    stet prove              # proves the claims
    stet test --scripts     # runs the tests, and a large election on the built server
    stet test --browser     # runs the page's tests in Chromium, with two more for their layout

The counting is in share/tally.stet. In src/, state.stet lists the data and its rules,
access.stet says who may see and do what, and tries.stet when to give up on someone. The page is in site/.

## What's proved, and what's tested
Two terms are used throughout:
- Someone **may check** a nomination if they're a scrutineer or an officer, and not its candidate or one
  of its supporters. Their account has to be linked to the register, or marked as not a member's.
- The **remaining calls** are those to supporters who are "Yet to answer". They leave out anyone who's
  "Not reached", although that person can still ring back and be counted.

**Proved of the counting:**
- Each supporter is counted once, with their branch on the register and their answer for that candidate.
- A nomination qualifies exactly when its confirmed supporters meet both the head count and the
  branch count. It's short exactly when no answers to the remaining calls would qualify it.
- On an open nomination, a supporter is not reached exactly when they have no answer and enough of
  their tries count, by the current settings. The first try counts, and then each that comes at
  least the set hours after the last that counted.
- Giving up on supporters never changes whether a nomination qualifies, or adds to its denials.

**Proved of answers and missed calls:**
- On an open nomination, anyone who may check it can record an answer for a supporter who has none,
  whatever their tries, and even after names close. That saves the answer given, and changes no other.
- A missed call is a try on each open nomination that names the member, lacks their answer and that the
  caller may check, and on no other. It's only tested that "No answer" runs this proved code.
- Removing a missed call removes no other, changes no answer, and leaves the tries that other calls made.
  If an earlier release saved two calls by one person at the same instant, keeping the other's try is
  only tested.
- The server lets a scrutineer or an officer remove their own missed call, however old it is, and even
  after a decision. The page only offers that while they may still ring that member.
- Taking away some of a supporter's tries never leaves more of them counting.

**Proved of what the server sends:**
- The overview has every nomination for a scrutineer or an officer, and only their own for a candidate.
  A candidate can't open anyone else's. The totals are those of the counting above.
- A nomination is shown as valid, invalid or withdrawn exactly when an officer has said so. An open
  one is "Ready to declare" exactly when it qualifies. If it's short, it "Needs more names" until
  names close, and "Can't qualify" after that. Otherwise it's "Being checked".
- Any answer or "Not reached" on a nomination's page is the one that's counted. Someone who may not
  check it gets no answers, tries or history there. That the page lists every supporter is only tested.
- The call list has a member under "Could matter" exactly when theirs is a remaining call that could
  still decide an open nomination that the caller may check, on the names that it has now. Nobody is
  listed twice.

**Proved of who reads what:**
- Only someone who may check a nomination can read who said what, or its history. The totals are the
  exception: the proof doesn't cover them, and they can give away an answer, as the limits above say.
- The note on a missed call goes only to its writer, and to those who may check every nomination that
  names that member, or is saved as having named them at the time.

**Proved of "Next call":** the page offers one whenever another call could matter and no colleague is
making it. It picks someone who is marked as just missed only if all the others are too, and passes over
nobody else on its way down the places and round to the top. It's only tested that those places follow the
list as it was when the call was opened, and so that it gets round to everyone.

**Proved of every change that the server can save:**
- Only someone who may check a nomination records, takes back or sets aside its answers, or changes its
  tries. An answer is recorded in their own name, and is never overwritten.
- Once an account is linked to someone who is named on a nomination, only a person who may check that
  nomination can relink it to someone who isn't. That doesn't cover a new account's first link, even
  if its address was invited before.
- A nomination is declared valid only if it qualifies. It's declared invalid only if it's short and
  names have closed.
- The requirements are the head count, the branch count, the tries and the hours between them. They don't
  change while a nomination stands valid or invalid. While one stands invalid, names can't be opened again.
- Only an officer changes the election's settings or the register, or enters a nomination.
- Only an officer who may check every nomination, even a withdrawn one, changes the requirements or the
  closing time.
- Once a nomination is entered, only an officer who may check it changes its names, decides it, or
  changes its candidate's name or its supporters' details, even if it's withdrawn. That doesn't cover the
  candidate's own branch and phone number.
- No name is added or struck after names close, and none is struck while it's not reached.
- A decided nomination's names and answers don't change until it's reopened.
- A missed call is never edited. Only whoever recorded it removes it, unless its member is removed from
  the register.
- No line of history is edited or removed.

**Proved of saving a member,** by the form or an import: the election's history gains one line for each
of their name, branch and phone number that changes, and none for a new member.

**Where the proofs stop:**
- Apart from "Next call", they're about the server. How the page draws its replies is only tested.
- Those about what's sent and read rely on a lookup of the viewer's role and link, which is only tested.
- It's only tested that a fair request is accepted, except where a rule above says that someone can do it.
  Even then, the change has to pass the checks below.
- Those about who changes answers and tries assume that none still counts if its maker is named. That's
  checked on every change, though for tries only on open nominations.
- They don't show that what an earlier release saved was allowed by today's rules.

**Checked on every change,** which is refused if it breaks one:
- A valid nomination still qualifies, and an invalid one still doesn't. No answer stands if its
  recorder is named, and a name that has an answer isn't struck.
- No try counts on an open nomination that names whoever made it, and only a supporter who has no
  answer has tries. A decided nomination's tries count as they did when it was decided.
- Removing a missed call makes nobody not reached, even if the server's clock has been set back.
- A removed call's tries go with it, or on a decided nomination are marked to go when it's reopened. For
  an earlier release's tries, that's only tested.
- A change that moves anyone between "Yet to answer" and "Not reached" adds to that nomination's history.
- Every candidate and supporter is on the register, and a removed member's phone number and calls go
  with them.
- Nobody backs themselves or changes their own link, and calls are made in the caller's own name.
- Each change to a nomination, to the settings, or to an account's name, role or link adds to a
  history. The election's history gains at least one line for each member's detail that changed.

**Only tested:**
- What hangs on a call, its place in the order, which of the other three tabs it's in, and the
  questions on its card. Also how many more names are wanted, reserving a call, importing, saving who
  had named a member when a call was missed, and the rest of the page.
- That a member is marked as just missed for an hour, and that "No answer" passes over the calls that it
  has just put on hold.
- Whom Enter picks in a field for members. That its list doesn't cover the buttons needs `--browser`.
- That leaving a call's screen brings no warning once its changes are saved, and does while one is on its way.
- When tries start again, including which changes to a phone number do it. Also that a reopened nomination
  catches up, that each move gets its own line of history, and the count of tries that the page shows.
- What each line of history says, that it's always shown under the same name, and that disabling an
  account adds one.
- That elections which earlier releases saved still open. test/earlier_election has a declaration that
  would now be refused, test/earlier_misses has missed calls that aren't tries, and test/earlier_tries has
  tries that don't say which missed call made them.
- That an import reads a member from every line that isn't blank, or else is refused. That's tried on
  random sheets, with stray quotation marks.
- That two spellings of a membership number or a branch count as one.
- That nothing else gives away a secret, such as a list's order or a refusal. A test is played twice, with
  a different secret, and those who mustn't know it have to be sent just the same. The secrets are a
  phone number, an email address, a note, and which of two supporters from one branch answered or was
  missed. Some of those kept from knowing are officers who are named.
- The counting is compared with a plain model. So is the server, on random steps by three people on
  two nominations, down to each supporter's tries, and which tab of each person's call list they're in.

**Taken on trust:** that the register lists each person once and truly, and that officers link each
account to its true owner. The proofs assume that Stet's store works as it says, and that the server's
clock isn't set back.

## Stet's parts
The page uses the look, extra/data_table, icons, avatars, and the dialog, toast, tab, menu, tooltip,
combobox and relative time widgets. It leaves out these:
- uploads, since an import is one file whose mistakes belong in its form, and not in a queue.
- extra/panes, since the look's `split` is enough for a list beside one call.
- shortcuts, so that a stray key can't record an answer.
- extra/data_table for the overview and the call list, whose order is their point, and whose rows are
  cards and links.

## Putting it online
Stet's pages are experimental, and `stet doc KNOWN.pages` lists their known bugs.

For a hosting service, run `stet release --verify --target x86_64-linux-gnu` and then `stet deploy docker`, which adds a Dockerfile and out/backup. Ship everything in out/, and give it these settings. `stet doc DEPLOY BACKUPS` has the rest.
- HOST=0.0.0.0 serves other machines, and PORT is 8080 by default. HOSTS lists the names that people call it by, separated by commas, such as nominations.example.com or a router's nas.lan or nas.fritz.box. The server refuses any other, apart from an address or a local name such as localhost.
- STET_BEHIND_PROXY=https says that a proxy in front of it handles TLS. With no proxy, as on a local network, set it to `none`. Passwords and cookies then travel unencrypted.
- DATA is the folder that it saves in, which has to be on a disk that lasts. After the first start, set DATA_THERE=1, so that it won't start empty if that disk is missing. Back it up with `out/backup --from FOLDER --to NEW_FOLDER`, and never with cp.
- A release from before missed calls could be removed won't start on data that this one has saved, so back it up before you upgrade.
- Each detail that an import changes adds a line of history, which stays in memory. Changing every detail of 20,000 members takes the server to about 130 MB, and of 100,000 to about 500 MB.
- ADMIN_EMAIL and ADMIN_PASSWORD add a returning officer. Use an address that's yours, since its mail can reset the password. If no officer can sign in, a new address adds another.
- SMTP is the mail relay's HOST:PORT, and SMTP_LOGIN is user:password@HOST if it needs a login. MAIL_FROM is the sender's address, and SITE_URL is where a mail's links lead.
