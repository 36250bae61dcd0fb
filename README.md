# Carryover

Carryover is a course tracker that lets an author reorganize a course while people are taking it. She drafts new lessons, previews what they would mean for each learner, and publishes. Everyone's progress then carries over by the skills that they have covered.

- A **skill** is one thing that a lesson teaches, such as "Head tilt". It is known by its name. A learner has *covered* it once they have checked off any lesson that teaches it.
- An **edition** is a published list of lessons, which never changes. The author works on the next one in a private draft, and every learner moves to it when she publishes.
- A **credit** excuses a learner from a lesson, because they have already covered all of its skills.
- A **finish** is what a learner reaches when every lesson of the current edition is checked off or credited. No later edition takes it away.

## An example
Carryover is written in Stet, and this example and the tests need Node 22.15 or later.

1. Run `stet run --watch` in this folder, and open http://127.0.0.1:8081.
2. Click "Create an account", enter `ann@example.com`, the name `Ann` and the password `a-password`, and click "Join". The server prints the mail that it would send. Enter the code from that, and click "Join" again.
3. Click "Teach" and "New course", enter the title `First aid`, and click "Create course".
4. For each of these lessons, click "Add lesson", fill it in, press Enter after its skills, and click "Add to draft". The draft then has "3 lessons · 2 h 40 min".

   | Title | Minutes | Skills it teaches |
   |-|-|-|
   | `Breathing` | `50` | `Head tilt, Rescue breaths` |
   | `CPR` | `90` | `Compressions` |
   | `Burns` | `20` | `Cooling` |

5. Click "Preview and publish", "Publish…" and "Publish". Edition 1 is now live.
6. In a private window, join in the same way as `Bo`, with `bo@example.com`. Open "First aid", click "Enroll", and check "Done" on "Breathing". Bo has covered 1 of 3 lessons, and has 1 h 50 min left.
7. As Ann, open the Draft tab, and choose "Split in two…" from the menu beside "Breathing". Call the lessons `Airway` and `Breaths`, give the second `20` minutes and "Rescue breaths", and click "Split".
8. Choose "Merge with the next…" beside "Breaths", enter the title `Full CPR`, and click "Merge". The draft now has "Airway" (30 min), "Full CPR" (1 h 50 min) and "Burns" (20 min).
9. Click "Preview and publish". It shows what the new edition would mean for Bo.

   | Learner | Now, in edition 1 | In edition 2 | Change |
   |-|-|-|-|
   | Bo | 1 of 3 covered, 1 h 50 min left | 1 of 3 covered, 2 h 10 min left | 20 min more |

10. Click "Publish…" and "Publish". Bo now has 2 h 10 min left. "Airway" is credited, since "Breathing covered Head tilt (edition 1)". "Full CPR" says "Still to learn: Compressions", so all of its time counts, although Bo has covered its other skill.

Ann can also rename, split or combine skills under "Change skills", which carries their credit to the new names. Retyping a name in a lesson does not. On the Editions tab, "Add to draft" brings back a published lesson, with its skills under today's names.

### Typing a list of skills
One rule reads a lesson's skills and the parts of a split, whether they are typed or pasted. A comma, a semicolon, a tab or a line break ends a name. Straight double quotes around a whole name keep those in it, and are not part of it. Any other quote mark is an ordinary character. Names that are already saved stay as they are.

| Typed | The names |
|-|-|
| `"Look, listen", Cooling` | `Look, listen` and `Cooling` |
| `2" nails, 3" nails` | `2" nails` and `3" nails` |
| `"Stop" signal, Say "go"` | `"Stop" signal` and `Say "go"` |
| `"2" nails, long"` | `2" nails, long` |

## What is proved
These rules are proved of the server, for the skills that it is sent. **Nothing is proved about the page,** signing in, the network, or a request that panics or runs out of time or memory. The proofs trust Stet's store, and a change that is accepted can still fail to be saved.

- **Credit.** A lesson is still to do unless the learner's own work in that course covers all of its skills, through any renames, splits and combines. Each covered skill on their path names the finished lessons that earned it. Time left is the length of the lessons to do, or nothing after a finish.
- **Finishing.** A learner finishes in the first edition that they complete. Nobody else can take that away or move its date, and once a later edition is out, neither can they. Until then, a tick or an untick takes it only if the request says that they agree.
- **Publishing.** It is accepted exactly when the author sends her draft as it stands, the draft is neither empty nor unchanged, and her account has room. It changes nobody's work, and finishes nobody new unless it drops a skill. If nothing changes in between, each learner gets the figures and the path that the preview showed, apart from the date of a finish that publishing brings.
- **Reorganizing.** Splitting, merging or moving lessons keeps the draft's skills and its total minutes. A draft that only changes skills leaves everyone the same time left and the same finish. No chain of changes credits something that a learner's lessons did not teach, so long as no new name means more than the old ones did, and no name is given to a second skill.
- **Bringing a lesson back.** If that is accepted, it adds just that lesson, which teaches just what its skills have become.
- **Access.** No request can change a published edition, someone else's course, draft, enrollment or work, or work from an earlier edition. None can start a course beyond an account's limit, and only staff can set someone else's name or be recorded as an invitation's sender. No query on courses depends on another author's draft, and asking for her unpublished course is refused as if it did not exist.

Some rules are not proved, but are checked at run time, and a change that breaks one saves nothing. Lessons have different ids, rows match their keys, a change to skills gives no lesson a name that it already teaches, and only a discard grows an account past its size limit.

## What is only tested
- That a learner's progress stays private, and that no list of courses or reply to a save gives away a draft or an unpublished course. How long a reply takes is not tested.
- That a valid edit is accepted and does what was asked, and when a lesson can be brought back.
- How typed names are matched with skills, which new names a change may have, and so that each name stays with one skill.
- That the lists of courses and editions are complete, and that sizes add up.
- Accounts and invitations, races, lost replies, crashes, older data, and the largest courses.
- Everything that the page shows, including the example above, and that a form saves just the skills that were typed or picked.

The files named `*histories.tests` play drawn histories on the whole server, and compare them with plain models. Backups have never been tried.

## Limits
An edition can have 200 lessons and 200 changes to skills. A lesson teaches 1 to 30 skills, and takes 1 to 6,000 minutes. An account may have 100 courses, with a total size of 10,000,000.
- A lesson's size is 200, plus the characters in its title, notes and skills. The size of a change to skills is 200, plus the characters in its old and new names.
- A course's size is that of its draft's lessons and changes, as the Draft tab shows them, plus every edition's, plus 600 for each edition.
- A change is refused if it would raise either total and leave it over its limit. Discarding a draft never is, so by emptying drafts and later discarding them, an account with a limit of 50,000 reached 82,310.

One person may send any number of invitations. Disabling or demoting someone works with 100,000 unaccepted ones, and is refused with 200,000 until some are deleted.

**Anyone who can join can fill the server.** They can get more room by joining again, and there is no limit on the rate of saving. The server keeps its reply to each save for a day, so one account can take 8 to 15 MB more memory a second. If that fills the server, nobody can save until the replies expire. Nobody can take a published course down, even after its author is disabled.

**A large class can become impossible to publish to.** The only way to publish is through the preview, which takes 1 to 1.4 ms for each learner in a course with 6,000 skills, and about 2 µs more for each change that the course has ever had. A request may take 10 seconds, so the preview would fail at 7,000 to 10,000 learners. With 200 skills, it took 157 ms for 5,000.

**A learner's path is never cut short, and fails once it would take about 100 MB to send.** Each lesson on it names every part of a combined skill, and the lesson that earned it. That course's page then fails for that learner with 507, though their figures and other courses still work. With the longest names and titles, it takes this many lessons that all teach parts of one combined skill:

| It was combined from | Each lesson teaches | Sent with | Fails with |
|-|-|-|-|
| 3,000 skills, from 100 finished lessons | 1 part | 140 lessons | 160 lessons |
| 3,000 skills, from 100 finished lessons | 30 parts | 60 lessons | 80 lessons |
| 70 skills, each from its own lesson | 30 parts | 200 lessons | |
| 80 skills, each from its own lesson | 30 parts | | 200 lessons |

### Known faults
- Combining published skills can be undone only by discarding the whole draft. Once that is published, work on just some of them never counts again, even after a split. A lesson that taught just some of them cannot be brought back, and the Editions tab shows no notes to copy.
- If the draft keeps only some parts of a split skill, the Skill check says that the skill "won't earn any credit", although it does earn those parts. The preview's figures are right.
- "Skills to combine" does not take `STRASSE` for "Straße", or a letter and a separate accent for an accented letter, as a lesson's form does. The author is told, and can pick the skill from the list.
- Signing out with a half-written lesson says that a change "may or may not have been saved", although none was sent.
- The largest screens are slow. With 200 lessons and 6,000 skills, the Draft tab took about 2 seconds, and a field for skills up to a quarter of a second for each key. The Editions tab took 7 seconds for five editions of 200 lessons that all share a skill, and the People screen took 3 seconds for 5,000 people.

## Putting it online
Stet's pages are experimental, and `stet doc KNOWN.pages` lists their known bugs.

For a hosting service, run `stet release --verify --target x86_64-linux-gnu` and then `stet deploy docker`, which adds a Dockerfile and out/backup. Ship everything in out/, and give it these settings. `stet doc DEPLOY BACKUPS` has the rest.
- HOST=0.0.0.0 serves other machines, and PORT is 8080 by default. HOSTS lists the names that people call it by, separated by commas. The server refuses any other, apart from an address or a local name such as localhost.
- STET_BEHIND_PROXY=https says that a proxy in front of it handles TLS. With no proxy, set it to `none`. Passwords and cookies then travel unencrypted.
- DATA is the folder that it saves in, which has to be on a disk that lasts. After the first start, set DATA_THERE=1, so that it won't start empty if that disk is missing. Even then, if the log in that folder has been cut short, it starts without the later saves, and only warns. Back it up with `out/backup --from FOLDER --to NEW_FOLDER`, and never with cp.
- ADMIN_EMAIL and ADMIN_PASSWORD add an admin. Use an address that is yours, since its mail can reset the password. If no admin can sign in, a new address adds another.
- SMTP is the mail relay's HOST:PORT, and SMTP_LOGIN is user:password@HOST if it needs a login. MAIL_FROM is the sender's address, and SITE_URL is where a mail's links lead.
- MAX_COURSES and MAX_ACCOUNT_SIZE set an account's limits, from the next start on.

Anyone can join, with a code that is mailed to them. To require an invitation, set `anyone_may_join` to false in share/joining.stet. On the People screen, staff invite members and disable them. Admins give roles, and can demote or disable each other. Disabling or demoting someone withdraws every unaccepted invitation that they were the last to send, and people who have accepted keep their accounts and roles. The screen does not show who sent an invitation.

Three changes to Carryover matter if your data or your release is from before them.
- **Limits on accounts were added.** Once either limit has been set to another value, an older release starts on that data only if you follow the `go-back` line in its log.
- **Skills could be renamed, split and combined.** Once a release with that change has saved a draft or an edition, an older one may refuse the data. Forcing it to start would cost learners credit, so go back with a backup.
- **The sender of each invitation began to be recorded.** Invitations from before that are never withdrawn with their sender, so delete them or send them again. Once someone has been invited since, an older release needs its `go-back` line, which forgets the senders.

## Working on the code
    stet test       # runs the tests, a few of them in Chromium. --scripts also needs Python 3
    stet prove      # proves the claims
    stet accept     # records the stored types, after they change
    stet release    # writes a release of the server, with the page in it, to out/

NOTES.md has the rules, and AGENTS.md has what to keep in mind. The scripts in slow/ try 100,000 courses and the sizes at which a path fails. Run them by hand from an empty folder, as `stet doc TESTS.scripts` says.

Start with src/coverage.stet, src/credit.stet and src/standing.stet, which work out credits and finishes. Neither is ever saved, so publishing cannot miss someone who finished a moment ago.
- src/state.stet has the saved data, src/rules.stet how it may change, src/access.stet who may see and do what, and src/quota.stet the limits.
- share/skill_names.stet says when two names are one skill, and src/naming.stet which names a course may give.
- The page calls src/courses, drafting, publishing, cohort and learning.stet. src/drafting/ has a file for each kind of edit.
- src/promises.stet and src/privacy.stet prove the rules that compare two replies, and src/proofs/ has lemmas.
- The page starts in site/src/app.stet, and package.stet limits what it and the server can access.

The page uses Stet's look and its ready-made parts, apart from three. In MultiSelect, Enter takes a suggestion when nothing is typed, half-typed text is kept from the form, and quote marks follow another rule, so site/src/chip_field.stet takes its place. extra/diff_view compares words, but editions are compared by their skills. extra/panes is left out because two paths have to stack on a phone, and need no resizing.
