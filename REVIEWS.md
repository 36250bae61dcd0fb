# Reviews

## 2027-01-08, of 0221379

Two bugs, both in the page's fields for skills. I found none in the server, in credit or in standing.

Both use "First aid", whose edition 1 has "CPR" (90 minutes, the skill "Compresions"), "Breathing" (50, "Head tilt" and "Rescue breaths") and "Burns" (20, "Cooling"). I saw them in Chromium, on the built server.

### Bug 1: Enter after a comma gives a lesson a skill that she never typed
- **Input:** Bo has checked off "Breathing" and "Burns". The author clicks "Add lesson", and enters "Wounds" and 10 minutes. Under "Skills it teaches" she types `Bandaging,` with the comma, presses Enter, and clicks "Add to draft". She publishes, and Bo checks off "Wounds".
- **Right answer:** "Wounds" teaches just "Bandaging", and Bo still has "CPR" to do, with 90 minutes left. NOTES.md says that Enter adds the skill that was typed, and that a comma ends a name.
- **What it did:** "Wounds" was saved with "Bandaging" and "Compresions", the first of the course's skills by name. Bo was credited with "CPR", and finished the course with 0 minutes left. The extra skill is highlighted before Enter and listed after it, but nothing warns of it, and the Skill check has only "Bandaging" as new. She can't take that credit or that finish back.
- **Also seen with** `Bandaging;`, with `Bandaging, Slings, ` typed, with `Bandaging, Slings,` pasted, and with Enter after just a space. In "Edit lesson" for "Breathing", clicking "Head tilt", erasing its text and pressing Enter replaced it with "Compresions".

### Bug 2: "Combine skills" takes other skills than the ones that she typed
- **Input:** "Breathing" also teaches "Chin lift". Under "Skills to combine" she types `Head tilt`, Enter, `Chin lift`, Enter, and `Rescue breaths`, and tabs to "New name". She types `Ventilation` and clicks "Combine". All three names are still in the field.
- **Right answer:** All three are combined, or she's told that the last hasn't been chosen. The lesson's form and the Rename and Split dialogs all take a name that's typed in full and left.
- **What it did:** It combined the first two and closed, with no message, so "Breathing" teaches "Ventilation" and "Rescue breaths". Combining those two as "Ventilation" is then refused, since that name is taken. Only discarding the whole draft undoes the change.
- **Also seen:** In a draft that teaches "Tea" and "Steaming", typing `Tea` and Enter twice in that field chose "Tea" and "Steaming". It should choose just "Tea", as a lesson's form does.

### For the owner to decide
README.md or NOTES.md names most of these, so they aren't counted as bugs. Each could hurt someone.
1. **Should a lesson that taught part of a combined skill stay out of reach?** "Tilt" teaches "Head tilt", and "Breaths" teaches "Rescue breaths". She merges them, combines the two skills and publishes. "Add to draft" then refuses edition 1's "Tilt" for good. It can refuse a lesson of the current edition too, after a combine in the draft. The ticket asks for every lesson, and the Editions tab shows no notes to copy. This is NOTES.md's open question.
2. **Should undoing a combine give partial work back?** In that course, a learner had checked off only "Tilt". Splitting the combined skill again can't use the old names, and under new ones the learner is missing both parts. Their work never counts again.
3. **Should one member be able to fill the server's memory?** Saving one longest lesson 11,593 times, in 20 seconds, took the server from 25 MB to 315 MB. Anyone can join. I didn't go on until it was full.
4. **Should staff be able to take a course down?** After an admin disabled an author, her courses stayed on everyone's first screen.
5. **Should double quotes become part of a skill's name?** The course has the skill `Look, listen`. Typed plainly in a lesson's form, that's two names. Typed in double quotes, as NOTES.md suggests, it's a new skill with the quotes in its name, and a learner who had covered it went from 20 minutes left to 50. The Skill check does list it as new. Picking the suggestion works.
6. **Should a discard take an account far past its limit?** By emptying each course's draft and later discarding them all, an account with a limit of 50,000 reached 82,310.
7. **Does any course need thousands of learners?** The preview took 40 ms for 40 learners and 6,000 skills. At that rate it would pass the server's 10 seconds for a request at about 10,000 learners, and the page has no other way to publish. I didn't try that many.

A path still fails at the sizes that README.md gives, which the owner has accepted.

### What I tried
- **Credit:** 577 random histories of 150 steps on the built server, against a model that I wrote from NOTES.md. They had about 7,000 editions, 8,000 changes to skills and 12,000 lessons brought back, with look-alike and replaced names. The previews, times left, finishing editions, sources and skills brought back all matched.
- **The server:** a visitor, another member and an admin making the author's calls; extreme edition numbers; blank, invisible and control characters in names; publishing a draft of 7.7 MB; ticks and two publishes at once; `kill -9` and a restart with lower limits.
- **The page:** a double click on "Add to draft"; lost, late and offline requests across a restart; a half-written lesson after a split, a merge, a change to skills, another course and signing out; a draft that changes under the Publish dialog; and an edition that comes out while a learner is being asked about an untick.
- **Small things:** The Editions tab took 7 seconds with five editions of 200 lessons that all share a skill. Signing out with a half-written lesson says "A change made by the previous account may or may not have been saved", though none was sent.
- I didn't try invitations, password resets or backups.

## 2027-01-08, of fdf5b42

I looked where the review above didn't. The code hasn't changed since, so its bugs and questions still stand. I found two more bugs, both small, and both in the page's fields for skills. I saw them in Chromium, on the built server, and found none in the server or in accounts.

### Bug 1: A half-written lesson comes back without the skill that she was typing
- **Input:** In "First aid", as above, Bo has checked off "Burns". The author clicks "Add lesson", and enters "Scalds", 10 minutes and some notes. Under "Skills it teaches" she types `Cooling`, Enter, and `Dressing`. Three seconds later she reloads the page, or presses Escape twice, which closes the list and then the form. She clicks "Add lesson" again, and then "Add to draft".
- **Right answer:** "Scalds" teaches "Cooling" and "Dressing", and the preview gives Bo 150 minutes left. That's what she gets if she saves without the interruption. NOTES.md says that a half-written lesson stays until it's saved or canceled, and that Escape keeps it.
- **What it did:** The form came back with everything but "Dressing", and nothing said that it was lost. "Scalds" was saved with just "Cooling", so the preview credited Bo with it, and gave him 140. The Skill check does say that "Scalds" will be credited without being taken.

### Bug 2: After an inch mark, commas no longer end a skill's name
- **Input:** "Woodwork" has "Fixing" (30 minutes, `2" nails` and `Glue`), "Cutting" (20, `Sawing`) and "Finish" (10, `Sanding`). Bo has checked off the first two. The author adds "A box", of 45 minutes, types `2" nails, Glue, Sawing` as its skills, presses Enter, saves and publishes.
- **Right answer:** It teaches those three skills, so Bo is credited with it, and has 10 minutes left. NOTES.md says that a comma ends a name unless it's in double quotes, and there's only one quote mark here. Typing `Glue, Sawing, 2" nails` does give that answer.
- **What it did:** It saved one new skill called `2" nails, Glue, Sawing`. Bo got no credit for the lesson, and had 55 minutes left. The Skill check lists that name as new, but Publish has no warning.
- **Also seen** when that text is pasted, and in "Split a skill", where `By hand, 5" disc, Belt` made two parts, `By hand` and `5" disc, Belt`.

### For the owner to decide
1. **Should disabling an admin end the invitations that they sent?** An admin invited another address as an admin, and was then disabled. The link still worked, and made a working admin. Links last a week, so an admin who expects to be removed can keep a way back in. The People screen lists the invitation, but not who sent it.
2. **Should the Skill check say that a partly kept skill earns nothing?** She splits "Compresions" into "Depth" and "Rate", and takes "Rate" out of "CPR". The Skill check lists "Compresions" as dropped, as NOTES.md says, but under "These won't earn any credit in this edition." It does earn credit: the preview credits "CPR" from it. The figures are right, and only that sentence is wrong.

### What I tried
- **Accounts:** inviting someone twice, over a higher rank or at a member's address; joining at an invited address; used, replaced and withdrawn links; a reset link across a disable; an invitation and a password change in the browser; two admins demoting each other at once, 200 times; and ADMIN_EMAIL set to a member's address.
- **A class of 5,000,** in a course of 40 lessons and 200 skills. The preview took 157 ms, and publishing from the page took 165 ms while learners ticked. The People screen took 3 seconds. I didn't try that class with 6,000 skills, so question 7 above stands.
- **The data folder:** a second server on it, a link to it, and a log that was emptied, cut short or had a bit flipped. The second server, the empty log and the flipped bit were refused. With a log that's cut short, the server starts without the later saves, even with DATA_THERE=1, and logs a warning.
- **The author's page:** odd numbers as minutes; texts at and over their limits; commas, quotes and accents in names through Edit, Split, Rename and Combine; dragging and keyboard moves; edits and merges while the draft changes elsewhere; two half-written lessons in two tabs; Back with a dialog open; and searching the learners. With 200 lessons, 6,000 skills and 200 changes, the Draft tab took about 2 seconds, and a skill field up to a quarter of a second for each key.
- **The learner's page:** ticks that are delayed, undone at once, overtaken by an edition, or followed by leaving the screen or signing out; 3 seconds of latency; nine tabs at once; and a session that ends under an open form.
- **I couldn't try backups.** `stet release` passed, but `stet deploy docker`, which writes out/backup, needs Stet's extra tools, and those weren't installed.
