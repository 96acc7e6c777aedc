# Did You Back This Nominee

This is a web app for the people who check the nominations in a society's election. Each candidate must be
backed by a set number of members from several branches. Scrutineers phone the supporters whom a candidate
has named, and record whether each confirms or denies it. The app shows which calls could still matter, and
which candidates must be asked for more names. The returning officer, who runs the election, sets the
requirements and declares each nomination valid or invalid.

## Checking your first nomination
You need Stet, and Node 22.15 or later. Start the server from this folder:

    ADMIN_EMAIL=you@example.com ADMIN_PASSWORD=a-long-password stet run --watch

1. Open http://127.0.0.1:8081, and sign in with that address and password. You're the returning officer.
2. Open **Election**. Set "Head count" to 2 and "Branch count" to 2, paste `North, South,` into "The society's
   branches", and press **Save**. A candidate now needs two supporters, from two branches.
3. Open **Register** and press **Import members**. Paste these rows, and press **Import**.

   ```
   Number,Name,Branch,Phone
   1,Wes,North,555 0101
   2,Ada,North,555 0102
   3,Bob,North,555 0103
   4,Cy,South,555 0104
   ```

4. Open **People**, press **Say who they are** in your own row, and then press **Not a member**. Nobody may check
   a nomination that names them, so the app has to know who you are.
5. Open **Nominations** and press **Enter a nomination**. Type `Wes` into "Candidate" and pick him. Paste `2, 3, 4`
   into "Supporters", and press **Enter it**. His nomination is now "Being checked".
6. Open **Calls** and press **Begin with Cy**, who comes first as his only supporter in the South. Press **Start
   the call** to see the number. Suppose that Cy says yes, and press **Confirmed**.
7. Press **Next call**, which opens Ada's, and press **Confirmed** again. Bob moves to "Not needed", since his
   answer can no longer change anything.
8. Open **Nominations**, where Wes is "Ready to declare". Press his name, then **Declare valid**, and then **Declare
   it valid**. His nomination now says "Declared valid", and its history lists each step.

If nobody picks up, press **No answer**. After three tries that are an hour apart, the supporter is "Not reached",
and counts as unable to confirm unless they ring back. You can change both numbers under **Election**.

In a real election, you invite the scrutineers under **People**, and say who each of them is. You can also invite
candidates, who then follow their own totals. Invitations go by email, which `stet run` prints instead of sending.
The example is saved in the folder data/, so stop the server and delete that to start afresh.

[NOTES.md](NOTES.md) has the rules in full, and [AGENTS.md](AGENTS.md) says how the code is laid out.

## What's proved, and what's only tested
`stet prove` checks the proofs, and `stet test --scripts` runs the tests. Adding `--browser` runs the page's
tests in Chromium, with two more for its layout.

Someone **may check** a nomination if they're a scrutineer or an officer, the app has been told who they are, and
they aren't its candidate or one of its supporters. These are the main things that are **proved**:
- Each supporter counts once. A nomination qualifies exactly when its confirmed supporters meet both counts, and is
  short exactly when those who are "Yet to answer" couldn't make it qualify. The server sends those totals.
- A nomination is declared valid only if it qualifies, and invalid only if it's short and names have closed. Its
  names and answers then don't change until it's reopened.
- On an open nomination, a supporter is "Not reached" exactly when they have no answer and enough of their tries count.
- A call is under "Could matter" exactly when it could still decide an open nomination that the caller may check.
- Only someone who may check a nomination changes its answers or tries, or reads who said what. This doesn't cover
  what its totals give away.
- Once a nomination is entered, only an officer who may check it changes its names, decides it, renames its candidate
  or changes its supporters' details. Only one who may check them all changes the requirements or the closing time.
- No answer is overwritten, and no line of history is edited or removed.

Some other rules are **checked on every change**, which is refused if it breaks one. A valid nomination still
qualifies, and each change to a nomination adds to its history. No answer counts on a nomination that names whoever
recorded it, and no try does on an open one. The proofs about who changes answers and tries rely on that check.

These are **only tested**:
- The page draws what the server sends, and "Next call" gets round to everyone.
- Calls are in the right order, candidates are asked for the right number of names, and tries start again when they should.
- Imports and searches work, and each line of history says the right thing.
- A viewer's role and link are looked up rightly, which the proofs about reading rely on. A list's order or a refusal
  doesn't give away an answer or a note.
- A fair request is accepted. Most of the proofs only say what's refused, so the server is compared with a plain model.
- Elections that earlier releases saved still open. The proofs don't cover how those were made.

The proofs assume that Stet's store works as it says, and that the server's clock isn't set back. The app takes it on
trust that the register lists each person once and truly, and that each account is linked to its true owner.

## Limits
### People who have a stake
Have an officer whom no nomination names, since nobody else can change the requirements once nominations are in.
- An officer who is named can still invite people, give them their first link, and demote or disable other officers.
  So they could invite a second address of their own, and use it to pass their own nomination. It all goes in the
  election's history, so make sure that you know who each account is.
- Before a nomination is entered, an officer whom it will name can change its candidate's and supporters' details.
- A rival may check a nomination, and so can take back its confirmations or record denials. A rival who is an officer
  can also withdraw it at any time. Its history shows who did, and it can be reopened.
- Answers and tries are set aside if whoever recorded them is named later. So a candidate can have denials asked again
  by naming that scrutineer, and an officer can undo a rival's confirmations in the same way.
- Someone who's marked "Not a member" stays so if they join the society, and could then confirm their own backing.
- The requirements can be raised after names close, and the closing time can be backdated. Moving a supporter to another
  branch can change an outcome too. Only the election's history shows these, and scrutineers can't read it.
- A candidate isn't told who denied backing them, but sees their totals and which branches they lack. That can give away
  an answer, or who wasn't reached, and so can the missed calls that they see if they ring that member for another
  candidate. So don't promise a supporter that their answer is secret.

### Calls
- "No answer" is taken on trust, even for a member who has no phone number. The call lists who pressed it and when, so
  look before you declare a nomination invalid. "Try again" starts the tries afresh.
- Whoever recorded a missed call can remove it at any time. A decided nomination goes on counting that try until it's
  reopened, and you aren't told, so a declaration can rest on calls that have gone.
- The page only offers to remove a missed call while its maker may still ring that member.
- Recording an answer by mistake wipes that supporter's tries, even after "Undo".
- Two candidates of the same name look the same on a call.
- A candidate can still show as "Asked" for more names when the branch that they lack has changed.
- A nomination has at most 500 names, including those who denied it or weren't reached. A full one can say "Needs more
  names", but takes none until you strike someone who's yet to answer.

### The register and accounts
- A search doesn't ignore leading zeros. To find member 0042 on the register or the call list, search for "42".
- Sorting the register by branch mixes up branches such as North and North East.
- A field that picks members suggests only eight, and may leave out the one whose whole name you typed. Type their number.
- An import refuses a cell that runs over several lines, even in a column that it ignores. Two ditto marks (") make one.
- A blank phone cell in an import erases that number, and no history keeps the old one.
- An import that has another person under a supporter's number puts them on that nomination, even a valid one.
- Removing a member removes everyone's missed calls to them.
- A branch that has members can't be respelled, even from "North" to "NORTH".
- A history can't tell two accounts of the same name apart. Each officer whom ADMIN_EMAIL adds is called "Returning
  officer", and gets no line in the election's history.
- An invitation still shows as "Invited" if its mail was refused, it has expired, or the account was disabled and then
  enabled. Invite that person again.

## Putting it online
Stet's pages are experimental, and `stet doc KNOWN.pages` lists their known bugs.

For a hosting service, run `stet release --verify --target x86_64-linux-gnu` and then `stet deploy docker`, which adds a Dockerfile and out/backup. Ship everything in out/, and give it these settings. `stet doc DEPLOY BACKUPS` has the rest.
- HOST=0.0.0.0 serves other machines, and PORT is 8080 by default. HOSTS lists the names that people call it by, separated by commas, such as nominations.example.com or a router's nas.lan or nas.fritz.box. The server refuses any other, apart from an address or a local name such as localhost.
- STET_BEHIND_PROXY=https says that a proxy in front of it handles TLS. With no proxy, as on a local network, set it to `none`. Passwords and cookies then travel unencrypted.
- DATA is the folder that it saves in, which has to be on a disk that lasts. After the first start, set DATA_THERE=1, so that it won't start empty if that disk is missing. Back it up with `out/backup --from FOLDER --to NEW_FOLDER`, and never with cp.
- A release from before missed calls could be removed won't start on data that this one has saved, so back it up before you upgrade.
- Each detail that an import changes adds a line of history, which stays in memory. Changing every detail of 20,000 members takes the server to about 130 MB, and of 100,000 to about 500 MB.
- ADMIN_EMAIL and ADMIN_PASSWORD add a returning officer. Use an address that's yours, since its mail can reset the password. If no officer can sign in, a new address adds another.
- SMTP is the mail relay's HOST:PORT, and SMTP_LOGIN is user:password@HOST if it needs a login. MAIL_FROM is the sender's address, and SITE_URL is where a mail's links lead.

## Stet's parts
The page uses the look, extra/data_table, icons, avatars, and the dialog, toast, tab, menu, tooltip,
combobox and relative time widgets. It leaves out these:
- uploads, since an import is one file whose mistakes belong in its form, and not in a queue.
- extra/panes, since the look's `split` is enough for a list beside one call.
- shortcuts, so that a stray key can't record an answer.
- extra/data_table for the overview and the call list, whose order is their point, and whose rows are
  cards and links.
