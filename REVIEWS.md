# Reviews

## 2027-01-08, of 0221379

Two bugs, both in the page's fields for skills. I found none in the server, in credit or in standing.

Both use "First aid", whose edition 1 has "CPR" (90 minutes, the skill "Compresions"), "Breathing" (50, "Head tilt" and "Rescue breaths") and "Burns" (20, "Cooling"). I saw them in Chromium, on the built server.

### Bug 1: Enter after a comma gives a lesson a skill that she never typed
- **Input:** Bo has checked off "Breathing" and "Burns". The author clicks "Add lesson", and enters "Wounds" and 10 minutes. Under "Skills it teaches" she types `Bandaging,` with the comma, presses Enter, and clicks "Add to draft". She publishes, and Bo checks off "Wounds".
- **Right answer:** "Wounds" teaches just "Bandaging", and Bo still has "CPR" to do, with 90 minutes left. NOTES.md says that Enter adds the skill that was typed, and that a comma ends a name.
- **What it did:** "Wounds" was saved with "Bandaging" and "Compresions", the first of the course's skills by name. Bo was credited with "CPR", and finished the course with 0 minutes left. The extra skill is highlighted before Enter and listed after it, but nothing warns of it, and the Skill check has only "Bandaging" as new. She can't take that credit or that finish back.
- **Also seen with** `Bandaging;`, with `Bandaging, Slings, ` typed, with `Bandaging, Slings,` pasted, and with Enter after just a space. In "Edit lesson" for "Breathing", clicking "Head tilt", erasing its text and pressing Enter replaced it with "Compresions".

### Bug 2: "Combine skills" takes other skills than the ones that she typed
- **Input:** "Breathing" also teaches "Chin lift". Under "Skills to combine" she types `Head tilt`, Enter, `Chin lift`, Enter, and `Rescue breaths`, and tabs to "New name". She types `Ventilation` and clicks "Combine". All three names are still in the field.
- **Right answer:** All three are combined, or she's told that the last hasn't been chosen. The lesson's form and the Rename and Split dialogs all take a name that's typed in full and left.
- **What it did:** It combined the first two and closed, with no message, so "Breathing" teaches "Ventilation" and "Rescue breaths". Combining those two as "Ventilation" is then refused, since that name is taken. Only discarding the whole draft undoes the change.
- **Also seen:** In a draft that teaches "Tea" and "Steaming", typing `Tea` and Enter twice in that field chose "Tea" and "Steaming". It should choose just "Tea", as a lesson's form does.

### For the owner to decide
README.md or NOTES.md names most of these, so they aren't counted as bugs. Each could hurt someone.
1. **Should a lesson that taught part of a combined skill stay out of reach?** "Tilt" teaches "Head tilt", and "Breaths" teaches "Rescue breaths". She merges them, combines the two skills and publishes. "Add to draft" then refuses edition 1's "Tilt" for good. It can refuse a lesson of the current edition too, after a combine in the draft. The ticket asks for every lesson, and the Editions tab shows no notes to copy. This is NOTES.md's open question.
2. **Should undoing a combine give partial work back?** In that course, a learner had checked off only "Tilt". Splitting the combined skill again can't use the old names, and under new ones the learner is missing both parts. Their work never counts again.
3. **Should one member be able to fill the server's memory?** Saving one longest lesson 11,593 times, in 20 seconds, took the server from 25 MB to 315 MB. Anyone can join. I didn't go on until it was full.
4. **Should staff be able to take a course down?** After an admin disabled an author, her courses stayed on everyone's first screen.
5. **Should double quotes become part of a skill's name?** The course has the skill `Look, listen`. Typed plainly in a lesson's form, that's two names. Typed in double quotes, as NOTES.md suggests, it's a new skill with the quotes in its name, and a learner who had covered it went from 20 minutes left to 50. The Skill check does list it as new. Picking the suggestion works.
6. **Should a discard take an account far past its limit?** By emptying each course's draft and later discarding them all, an account with a limit of 50,000 reached 82,310.
7. **Does any course need thousands of learners?** The preview took 40 ms for 40 learners and 6,000 skills. At that rate it would pass the server's 10 seconds for a request at about 10,000 learners, and the page has no other way to publish. I didn't try that many.

A path still fails at the sizes that README.md gives, which the owner has accepted.

### What I tried
- **Credit:** 577 random histories of 150 steps on the built server, against a model that I wrote from NOTES.md. They had about 7,000 editions, 8,000 changes to skills and 12,000 lessons brought back, with look-alike and replaced names. The previews, times left, finishing editions, sources and skills brought back all matched.
- **The server:** a visitor, another member and an admin making the author's calls; extreme edition numbers; blank, invisible and control characters in names; publishing a draft of 7.7 MB; ticks and two publishes at once; `kill -9` and a restart with lower limits.
- **The page:** a double click on "Add to draft"; lost, late and offline requests across a restart; a half-written lesson after a split, a merge, a change to skills, another course and signing out; a draft that changes under the Publish dialog; and an edition that comes out while a learner is being asked about an untick.
- **Small things:** The Editions tab took 7 seconds with five editions of 200 lessons that all share a skill. Signing out with a half-written lesson says "A change made by the previous account may or may not have been saved", though none was sent.
- I didn't try invitations, password resets or backups.
