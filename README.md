# Did You Back This Nominee

A call list for the people who check a society's election. Each candidate must be backed by a set
number of members from several branches, and scrutineers phone the named supporters to make sure.

- **Nominations** shows who has enough, who must be asked for more names, and who can't qualify.
- **Calls** picks out the calls that could still change an outcome, with the decisive ones first.
  One call covers every nomination that names a member, and two people don't ring them at once.
- **The returning officer** sets the requirements, imports the register, enters the nominations and
  declares them. Each nomination keeps a history that nobody can edit.
- **Candidates** can be invited to follow their own totals.

[NOTES.md](NOTES.md) has the rules, and the questions that the brief left open.

## Starting it
It needs Stet, and Node 22.15 or later.

    ADMIN_EMAIL=you@example.com ADMIN_PASSWORD=a-long-password stet run --watch

Open http://127.0.0.1:8081 and sign in as that returning officer. The first screen lists the steps
for setting up. Everyone else is invited by email, which `stet run` prints instead of sending.

    stet prove              # proves the claims
    stet test --scripts     # runs the tests, and a large election on the built server
    stet test --browser     # runs the page's tests in Chromium, with one more for a phone's layout

The counting is in share/tally.stet. In src/, state.stet lists the data and its rules, and
access.stet says who may see and do what. The page is in site/.

## What's proved, and what's tested
**Proved of the counting,** for any list of supporters and any way that the remaining calls go:
- A nomination qualifies exactly when its confirmed supporters meet both the head count and the
  branch count.
- A nomination is short of names exactly when no answers to the remaining calls would qualify it.
- If a call is judged not to matter, a yes to it wouldn't have changed whether the nomination
  qualifies on the names that it has.

No membership number is twice in the list that's counted. That each supporter's branch and answer
are read into it correctly is only tested.

**Proved of every change that the server can save:**
- An answer is recorded only by a scrutineer or an officer, in their own name, and only if their
  account is linked and isn't linked to the candidate or a supporter. It's never overwritten.
- A nomination is declared valid only if it qualifies, and invalid only if it doesn't.
- Only an officer changes the election's settings, the register or a nomination, and once a
  nomination is entered, only one whom it doesn't name.
- A decided nomination's names and answers don't change, and no line of history is edited or removed.

The functions that read a supporter's answer or a nomination's history are proved to do so only for
a scrutineer or an officer whom that nomination doesn't name. Who is shown its totals is only tested.

**Checked on every change,** which is refused if it breaks one: a declaration stays true, no answer
stands if its recorder is named, a name that has an answer isn't struck, no name is added after names
close, nobody changes their own link, and each change to a nomination adds to its history.

**Only tested:** that every call that's said to matter really could, what hangs on it and its place in the
order; how many more names are wanted; that no screen or reply gives away an answer or a phone
number; reserving a call; importing; and the whole page. The counting and the main steps of checking a
nomination are also compared with plain models, on generated input.

**Taken on trust:** that the register lists each person once, and that officers link each account to
its true owner. An officer can also demote or disable any other.

## Stet's parts
The page uses the look, extra/data_table, icons, avatars, and the dialog, toast, tab, menu, tooltip,
combobox and relative time widgets. It leaves out these:
- uploads, since an import is one file whose mistakes belong in its form, and not in a queue.
- extra/panes, since the look's `split` is enough for a list beside one call.
- shortcuts, so that a stray key can't record an answer.
- extra/data_table for the overview and the call list, whose order is their point, and whose rows are
  cards and links.

## Putting it online
Stet's pages are experimental, and `stet doc KNOWN.pages` lists their known bugs.

For a hosting service, run `stet release --verify --target x86_64-linux-gnu` and then `stet deploy docker`, which adds a Dockerfile and out/backup. Ship everything in out/, and give it these settings. `stet doc DEPLOY BACKUPS` has the rest.
- HOST=0.0.0.0 serves other machines, and PORT is 8080 by default. HOSTS lists the names that people call it by, separated by commas, such as nominations.example.com or a router's nas.lan or nas.fritz.box. The server refuses any other, apart from an address or a local name such as localhost.
- STET_BEHIND_PROXY=https says that a proxy in front of it handles TLS. With no proxy, as on a local network, set it to `none`. Passwords and cookies then travel unencrypted.
- DATA is the folder that it saves in, which has to be on a disk that lasts. After the first start, set DATA_THERE=1, so that it won't start empty if that disk is missing. Back it up with `out/backup --from FOLDER --to NEW_FOLDER`, and never with cp.
- ADMIN_EMAIL and ADMIN_PASSWORD add a returning officer. Use an address that's yours, since its mail can reset the password. If no officer can sign in, a new address adds another.
- SMTP is the mail relay's HOST:PORT, and SMTP_LOGIN is user:password@HOST if it needs a login. MAIL_FROM is the sender's address, and SITE_URL is where a mail's links lead.
