# Carryover

A course tracker that lets an author reorganize a course while people are taking it. She drafts the next edition, splitting, merging and reordering lessons, and previews each learner's credit and time left under both editions. When she publishes, progress carries over by the skills that each learner has covered, and their path shows which finished lessons earned each credit.

It's written in Stet, and its tests and `stet run --watch` need Node 22.15 or later.

    stet run --watch    # serves it at http://127.0.0.1:8081, and prints the mail that it would send
    stet test           # runs the tests, a few of them in Chromium. --scripts also needs Python 3
    stet prove          # proves the claims
    stet accept         # records the stored types, after they change
    stet release        # writes a release of the server, with the page in it, to out/

To try it, create an account with the code that's printed, and start a course under Teach. Publish a few lessons, enroll from "Learner's view", and check some off. Then split or merge them in the draft, and open the preview.

Anyone can join, with a code that's mailed to them, unless share/joining.stet says otherwise. Staff can invite members and disable them. Admins give roles, and can demote or disable each other. NOTES.md has the rules, and the open questions.

## What's proved
- A lesson counts as checked off or credited exactly when the learner's work covers all of its skills. Their time left is the length of the other lessons, or nothing once they've finished.
- Publishing changes nobody's work, and any work that had finished the course before still has. What it saves is the list of lessons that the author was shown.
- Someone who completed an edition has covered any lesson that's made only of that edition's skills.
- The function that explains a credit names only work that it was given, for skills which that work taught, and leaves no skill unexplained.
- Splitting or merging lessons keeps their skills and their total minutes.
- No mutation can change a published edition, delete a published course, or change a course or its draft for anyone but its author. None can change someone else's enrollment or work, change work from an earlier edition, or record skills that a lesson doesn't teach.
- A query can only open a draft through a function that refuses all but its author, and a learner's work through one that refuses all but them and, while they're enrolled, the author.

The proofs take Stet's store at its word.

## What's only tested
- That each query passes the right learner's work to those rules, and that the preview matches what learners then get.
- That a valid change is accepted, the date of a finish, which of several lessons earns a skill, the difference between checked off and credited, and how typed skills are matched with existing ones.
- That no reply gives away a draft or a learner's progress in some other way.
- Screens that are out of date, ticks that race with publishing, lost replies, crashes, and the largest allowed course.
- Accounts, and everything that the page shows.

## Reading the code
Start with src/credit.stet and src/standing.stet. Neither a credit nor a standing is ever saved. Both are worked out from editions that never change and the lessons that each learner has checked off, so publishing only adds an edition, and can't miss someone who finished a moment ago.

- src/state.stet has the saved data and its rules, and src/access.stet says who may see and do what.
- The page calls src/courses, drafting, publishing, cohort and learning.stet.
- site/ is the page, which starts in site/src/app.stet, and share/ has what both sides need.
- package.stet limits what the server and the page can access.

The page uses Stet's look, data tables, sortable list, dialogs, menus, tabs, toasts, tooltips and MultiSelect. It leaves out extra/diff_view, which compares words, since editions are compared by their skills. It leaves out extra/panes, since the two paths that are compared have to stack on a phone, and don't need resizing.

## Putting it online
Stet's pages are experimental, and `stet doc KNOWN.pages` lists their known bugs.

For a hosting service, run `stet release --verify --target x86_64-linux-gnu` and then `stet deploy docker`, which adds a Dockerfile and out/backup. Ship everything in out/, and give it these settings. `stet doc DEPLOY BACKUPS` has the rest.
- HOST=0.0.0.0 serves other machines, and PORT is 8080 by default. HOSTS lists the names that people call it by, separated by commas, such as notes.example.com or a router's nas.lan or nas.fritz.box. The server refuses any other, apart from an address or a local name such as localhost.
- STET_BEHIND_PROXY=https says that a proxy in front of it handles TLS. With no proxy, as on a local network, set it to `none`. Passwords and cookies then travel unencrypted.
- DATA is the folder that it saves in, which has to be on a disk that lasts. After the first start, set DATA_THERE=1, so that it won't start empty if that disk is missing. Back it up with `out/backup --from FOLDER --to NEW_FOLDER`, and never with cp.
- ADMIN_EMAIL and ADMIN_PASSWORD add an admin. Use an address that's yours, since its mail can reset the password. If no admin can sign in, a new address adds another.
- SMTP is the mail relay's HOST:PORT, and SMTP_LOGIN is user:password@HOST if it needs a login. MAIL_FROM is the sender's address, and SITE_URL is where a mail's links lead.
