# Carryover

A course tracker that lets an author reorganize a course while people are taking it. She drafts the next edition, splitting, merging and reordering lessons, and renaming, splitting and combining skills. She previews each learner's credit and time left under both editions. When she publishes, progress carries over by the skills that each learner has covered, and their path shows which finished lessons earned each credit.

It's written in Stet, and its tests and `stet run --watch` need Node 22.15 or later.

    stet run --watch    # serves it at http://127.0.0.1:8081, and prints the mail that it would send
    stet test           # runs the tests, a few of them in Chromium. --scripts also needs Python 3
    stet prove          # proves the claims
    stet accept         # records the stored types, after they change
    stet release        # writes a release of the server, with the page in it, to out/

To try it, create an account with the code that's printed, and start a course under Teach. Publish a few lessons, enroll from "Learner's view", and check some off. Then split or merge them in the draft, or use "Change skills", and open the preview. On the Editions tab, "Add to draft" brings back a published lesson, with its notes, and its skills under today's names. It refuses one that would have over 30 skills, or that taught only some of the skills that have since been combined.

A skill is known by its name. Capitals are ignored, so "CO" is "Co", and any run of white space counts as one space. Renaming, splitting or combining skills carries their credit to the new names once that's published. Retyping a name in a lesson doesn't.

A lesson's skills and the parts of a split are lists of names, and one rule reads both, whether they're typed or pasted. A comma, a semicolon, a tab or a line break ends a name. Straight double quotes around a whole name keep those in it, and aren't part of it. Any other quote mark is an ordinary character. Names that are already saved stay as they are.

| Typed | The names |
|-|-|
| `"Look, listen", Cooling` | `Look, listen` and `Cooling` |
| `2" nails, 3" nails` | `2" nails` and `3" nails` |
| `"Stop" signal, Say "go"` | `"Stop" signal` and `Say "go"` |
| `"2" nails, long"` | `2" nails, long` |

Anyone can join, with a code that's mailed to them, unless share/joining.stet says otherwise. Staff can invite members and disable them. Admins give roles, and can demote or disable each other. Disabling someone, or lowering their role, withdraws every unaccepted invitation that they were the last to send, as "Delete" does. People who have accepted keep their accounts and roles. **Invitations from before this release stay,** since their senders weren't recorded, so look for those on the People screen, and delete them or send them again.

NOTES.md has the rules. REVIEWS.md has what reviewers found.

## Limits
An account may have 100 courses, with a total size of 10,000,000. The settings MAX_COURSES and MAX_ACCOUNT_SIZE change those.
- A lesson's size is 200, plus the characters in its title, notes and skills.
- The size of a change to skills is 200, plus the characters in its old and new names. An edition can have 200 of them.
- A course's size is that of its draft's lessons and changes, as the Draft tab shows them, plus every edition's, plus 600 for each edition.
- A change is refused if it would raise either total and leave it over its limit. Discarding a draft never is.

Nobody can take a published course down, not even staff. **Only joining by invitation limits the number of accounts,** so anyone who can join can get more room by joining again. Nor is there a limit on the rate of saving. The server keeps its reply to each save for a day, and those replies count toward no limit. So one account that saves its longest lesson over and over takes about 8 MB more memory a second, and if that fills the server, nobody can save until they expire. To require an invitation, set `anyone_may_join` to false in share/joining.stet.

One person may send any number of invitations. Disabling or demoting someone works with 100,000 unaccepted ones, and is refused with 200,000 until some are deleted.

**A learner's path is never cut short, and fails once it would take about 100 MB to send.** Each lesson on it names every part of a combined skill, and the finished lesson that earned it. That course's page then fails for that learner, with 507, though their figures and other courses still work. With the longest names and titles, it takes this many lessons that all teach parts of one combined skill:

| It was combined from | Each lesson teaches | Sent with | Fails with |
|-|-|-|-|
| 3,000 skills, from 100 finished lessons | 1 part | 140 lessons | 160 lessons |
| 3,000 skills, from 100 finished lessons | 30 parts | 60 lessons | 80 lessons |
| 70 skills, each from its own lesson | 30 parts | 200 lessons | |
| 80 skills, each from its own lesson | 30 parts | | 200 lessons |

## What's proved
These rules are proved of the server. They go by the skills that it's sent, and **nothing is proved about the page,** such as that a form sends the skills that were typed. Nor do they cover signing in, the network, or a request that panics or runs out of time or memory. They trust Stet's store, and a change that's "accepted" can still fail to be saved, if the disk is full or it fails a check at run time.

A learner's progress:
- A learner's figures and path, whether they or the author ask, come from all of that learner's work in that course, and no other, and from all of its editions. The author's list and preview cover just those who are enrolled.
- A lesson is still to do unless that work covers all of its skills. It's then done if they checked it off in this edition, and credited otherwise. Time left is the length of the lessons to do, or nothing once they've finished.
- Work covers a skill if it taught it, or if earlier work covered all that the skill was renamed, split or combined from, through any number of changes and editions.
- Each skill on a path is shown as missing, if it is, or else with the first finished lesson that taught it and the name that it had there. A combined skill has such a lesson for each part.
- A learner finishes in the first edition that they complete. The date is when they covered its last skill, or when that edition came out, if that was later.

Changing skills:
- If the author has only renamed, split and combined skills, her draft leaves every learner the same lessons to do, the same time left, and the same finish and date. If the draft has other edits too, it's only tested that each change to skills is saved as she made it, and that later edits keep it.
- No chain of changes credits anyone with something that their finished lessons didn't teach. That trusts the author not to rename, split or combine skills into something that means more. It also needs each name to stay with one skill, which is only tested.

Bringing a lesson back:
- If it's accepted, it adds one lesson at the end of the draft, with the title, minutes and notes of the published one. Nothing else changes but the account's total size. If it's refused, nothing changes at all. When it's accepted is only tested.
- The lesson teaches just what its skills have become, in later editions and in the draft. It gets a combined skill only if it taught every part. The reply lists those same skills.
- It has no name that has been replaced since its edition. That it has none that was replaced earlier is only tested.

Publishing and standing:
- Nothing that anyone else does, publishing included, takes away a learner's finish, or moves its edition or its date. Once a later edition is out, nothing that the learner does can either.
- Until then, a tick or an untick takes their finish only if the request says that they've agreed. An untick that leaves them finished may still move the date.
- Publishing finishes nobody new unless it drops one of the current edition's skills. A skill counts as dropped exactly when the draft no longer teaches it, or doesn't teach all that it became.
- Publishing is accepted exactly when the author sends the draft as it stands, the draft isn't empty, its lessons differ from the current edition's or it has changes to skills, and her account has room. So nothing that a learner does gets it refused. It saves that draft as the next edition, and changes nobody's work.
- If nothing changes in between, a draft can be published unless its preview says that it can't, and each learner then gets the figures and the path that it showed. Only the date of a finish that publishing itself brings can differ.
- Checking or unchecking is accepted exactly when an enrolled learner names a lesson of the current edition, apart from an untick that would take their finish without their agreement. It changes nothing else. A second tick keeps the first one's date.
- Someone who completed an edition has covered any lesson of the next one whose skills come only from that edition's.
- Splitting, merging or moving lessons keeps the draft's skills and its total minutes. A moved lesson lands just before the one that was named.
- Enrolling and leaving change only that learner's place in that course.

Limits:
- No request can start a course that takes an account over its limit on courses.
- The preview says that there's no room exactly when the edition's size would take the account's total over its limit. Working out sizes and totals is only tested.

Who may do and see what:
- No request can change a published edition or delete a published course, and only its author can change a course or its draft. No request can change someone else's enrollment or work, enroll anyone in an unpublished course, change work from an earlier edition, or record work with a title or skills other than its lesson's.
- Only staff can set someone else's name. An invitation's sender is recorded only for staff, by their own request.
- Nothing that someone can look up about courses depends on another author's draft, or its changes to skills. Asking for her unpublished course gets the same refusal as asking for one that doesn't exist. src/privacy.stet lists the nine queries that this covers, and a script checks that none is left out.
- A learner's saved work can only be opened for them and, while they're enrolled, for the author. But the server can tell which lessons they've checked off without opening it, so it's only tested that their progress stays private.

## What's checked at run time
A change that breaks one of these saves nothing.
- A change to skills gives no lesson a name that it already teaches, other than one that's being replaced. That includes a lesson that's brought back.
- The lessons of a draft or an edition have different ids. A proof can't tell that a new id is really new.
- Editions count up from 1, and each course and piece of work matches its key. These, and an edition's ids, are also checked at a start on rows that another build saved. It's proved that rows which pass are as the proofs above assume.
- No change but a discard raises an account's total size and leaves it over the limit.

## What's only tested
- That no reply gives away a learner's progress, or tells an author of someone who has left. Also that no list of courses gives away an unpublished one, and no mutation's reply gives away that or a draft. How long a reply takes isn't tested.
- That the catalog lists every published course, and the Editions tab every edition. Also the name beside each learner's figures, and their history, next lesson and last activity.
- That a valid edit of a course or a draft is accepted and does what was asked, and how typed skills are matched with existing ones.
- Which new names a change to skills may have, when else it's refused, and when it isn't kept. Also that a replaced name is refused in a lesson, which skills are shown as new, and the map.
- That a lesson is brought back unless NOTES.md gives a reason to refuse it, and that its skills are in the right order, each once.
- That data from before skills could be changed still opens. test/old_data.py starts on some.
- That each account's total is the size of its courses, and that a new course or an edit is accepted if there's room for it.
- Screens that are out of date, changes that race for an account's last room, ticks that race with publishing, lost replies and crashes.
- Size. The scripts in test/ fill an account to the default limits. With the size limit raised, they ask every query about 64 editions of the largest allowed course, and check that graduates and old editions don't slow them down. The preview, which is the only way to publish, takes about 1.4 ms for each learner in a course with 6,000 skills. They also give the largest course an edition with 200 of the largest changes. Each change that a course has ever had adds up to about 2 µs for each learner. Bringing a lesson back through 3,600 of the largest took 24 ms.
- That 100,000 courses by one account break nobody else's screens. That takes a few minutes, so run slow/many_courses.py by hand, from an empty folder, with PROGRAM, PORT and URL set as `stet doc TESTS.scripts` says. slow/largest_path.py is run the same way, and checks the sizes above at which a path fails.
- That disabling or demoting someone withdraws just their unaccepted invitations. src/invitation_histories.tests compares drawn histories with a plain model. Withdrawing 100,000 took 4 seconds, and 200,000 was too many for one save.
- That a form saves just the skills that were typed or picked. src/skill_fields.tests draws what an author does in each field, with reloads and Escape, and site/src/name_lists.tests has the rule for quote marks.
- Accounts, and everything that the page shows.

src/histories.tests also plays drawn histories of ticking, unticking, leaving, revising, changing skills, bringing lessons back, publishing and restarting on the whole server, and compares each person's figures and paths with a plain model's. src/quota_histories.tests does the same for the limits.

## Reading the code
Start with src/coverage.stet, src/credit.stet and src/standing.stet. Neither a credit nor a standing is ever saved. Both are worked out from editions that never change and the lessons that each learner has checked off, so publishing only adds an edition, and can't miss someone who finished a moment ago.

- src/state.stet has the saved data, src/rules.stet its rules, and src/access.stet says who may see and do what. src/quota.stet has the sizes and the limits, and src/naming.stet the names that a course has used. share/skill_names.stet says when two names are one skill.
- The page calls src/courses, drafting, publishing, cohort and learning.stet.
- src/validity.stet says what's always true of the rows. src/promises.stet and src/privacy.stet prove the rules that compare two replies, and never run. src/proofs/ has lemmas.
- site/ is the page, which starts in site/src/app.stet, and share/ has what both sides need.
- package.stet limits what the server and the page can access.

The page uses Stet's look, data tables, sortable list, dialogs, menus, tabs, toasts, tooltips and SearchableSelect. It leaves out MultiSelect, since Enter there takes a suggestion when nothing is typed, it keeps half-typed text from the form, and it has its own rule for quote marks. site/src/chip_field.stet has its look and keys, on the combobox's own list. The page also leaves out extra/diff_view, which compares words, since editions are compared by their skills. It leaves out extra/panes, since the two paths that are compared have to stack on a phone, and don't need resizing.

## Putting it online
Stet's pages are experimental, and `stet doc KNOWN.pages` lists their known bugs.

For a hosting service, run `stet release --verify --target x86_64-linux-gnu` and then `stet deploy docker`, which adds a Dockerfile and out/backup. Ship everything in out/, and give it these settings. `stet doc DEPLOY BACKUPS` has the rest.
- HOST=0.0.0.0 serves other machines, and PORT is 8080 by default. HOSTS lists the names that people call it by, separated by commas, such as notes.example.com or a router's nas.lan or nas.fritz.box. The server refuses any other, apart from an address or a local name such as localhost.
- STET_BEHIND_PROXY=https says that a proxy in front of it handles TLS. With no proxy, as on a local network, set it to `none`. Passwords and cookies then travel unencrypted.
- DATA is the folder that it saves in, which has to be on a disk that lasts. After the first start, set DATA_THERE=1, so that it won't start empty if that disk is missing. Back it up with `out/backup --from FOLDER --to NEW_FOLDER`, and never with cp.
- ADMIN_EMAIL and ADMIN_PASSWORD add an admin. Use an address that's yours, since its mail can reset the password. If no admin can sign in, a new address adds another.
- MAX_COURSES and MAX_ACCOUNT_SIZE set the limits above, from the next start on. Once either has been set to another value, a release from before the limits only starts on that data if you follow the `go-back` line in its log.
- Once this release has saved a draft or an edition, one from before skills could be changed may refuse that data, since it knows nothing of those changes. Forcing it to start would cost learners the credit that those carry, so go back with a backup.
- Once someone has been invited, a release from before senders were recorded only starts on that data if you follow the `go-back` line in its log, which forgets them.
- SMTP is the mail relay's HOST:PORT, and SMTP_LOGIN is user:password@HOST if it needs a login. MAIL_FROM is the sender's address, and SITE_URL is where a mail's links lead.
