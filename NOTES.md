# Notes

## Rules that always hold
Credit:
- A lesson is credited when, and only when, the lessons that the learner has checked off cover all of its skills. Each credit names the finished lessons that earned it.
- Whoever covered a skill has covered its new name, or each part that it's split into. Only someone who covered all of the skills that are combined has covered the result. That holds through any number of changes and editions, and never credits anyone with something that their finished lessons didn't teach.
- Changing skills, with no other edit, leaves every learner the same lessons to do, the same time left, and the same finish and date.

Finishing and publishing:
- A finish keeps its edition and its date, whatever is published or done in later editions, even if it came after the author opened her preview. Only the learner can undo it, while its edition is current, and only by agreeing to that.
- What's published is the draft that the author previewed, with the same changes to skills. Learners' progress never holds that up, and nobody's work is changed or removed by it.
- A published edition is never changed or removed. It and the work that was done in it keep their skills' names.

Drafting:
- Bringing a lesson back adds that one lesson to the draft, with no name that has been replaced, and changes nothing else.
- A form saves every skill that the author typed or picked, and no other, or else tells her why it can't.
- No two lessons of a draft or an edition share an id, since work is kept by that.

Who may do and see what:
- Anyone who is signed in may write a course, and may enroll in any published one. An author who enrolls in her own counts as one of its learners. A visitor sees only the sign-in form. Staff and admins have no more rights over a course than anyone else.
- Only its author can change a course, draft its lessons or publish them. Only she sees its draft, or the course itself before it's published.
- Only the learner can enroll themselves, leave, or check and uncheck their lessons. Only they see their progress, and the course's author while they're enrolled.
- Work is recorded or unchecked only for a lesson of the current edition, and has that lesson's title and skills.
- Nobody gets in by an invitation whose sender has since been disabled or demoted, unless it's from before senders were recorded.

What an account stores:
- Apart from discarding a draft, no change grows an account past a limit, even when several come at once. An account that's already over one keeps everything, and may make any change that doesn't add to that total.
- No limit affects what learners do.

## Other rules
Skills' names:
- Two names are one skill if they differ only in capitals, in how an accent is encoded, or in their runs of white space. A typed name gets the course's spelling, and a new skill is saved with single spaces. A name's 60 characters are counted as it's typed.
- Skills that a course already has, and that differ only in their spaces, stay separate. A name gets the one that's spaced as it is, or else the one that was published first, or else the first in the draft. Editing a lesson keeps the spacing of the skills that it has.
- A name stays with one skill, and keeps its credit and its spelling while no lesson teaches it. So a change's new names differ from each other, and from every name in the course's editions, draft and changes. But a rename may change just the capitals or the spacing, or go back to a name that this skill had through renames alone.
- A replaced name isn't suggested. Typing it is refused, with up to ten of the names that it has become by now.

Changing skills:
- A change is for skills that the draft teaches. It rewrites every lesson that has them, with the new names where that lesson's first old one stood. It takes effect when the draft is published, and a discard drops it.
- A split has 2 to 10 parts, and is refused if a lesson would have over 30 skills. A combine has 2 to 10 skills, and is refused, naming the lesson, if a lesson of the draft teaches just some of them.
- If none of a change's old skills has been published, or comes from one that has, the lessons are rewritten and no change is kept. It then counts toward no limit on changes, and the old names are free again.
- A skill isn't shown as new if it comes only from published ones. A changed skill is dropped only if the draft doesn't teach all that it became, and is then named as it is in the current edition. The map joins a lesson to those that teach anything that its skills became.

Fields for skills:
- Enter adds the name that was typed, or a suggestion that she has moved to, and nothing else. It sends the form only if the field's text is empty and its list has closed.
- A field for one name takes it whole, with any commas or quote marks, and "Skills to combine" takes each of its names so. There Enter doesn't complete a part of a name, which stays as text, and has the form refused until it's finished or erased.
- In a list, a quote mark that begins a name is closed by the next one, other than an inch mark or a pair inside it. Until then commas don't end the name, and if it's never closed it's an ordinary character.
- A click on a name in a list, or Backspace, puts it back to be corrected, in quotes if it needs them. Erasing it removes it, and Escape undoes the correction.

Courses and drafts:
- A half-written lesson stays on the device until it's saved or canceled, or its author's session ends. A skill that she was typing comes back as one of its skills. Escape keeps the lesson, though it cancels any other form.
- Splitting a lesson leaves the notes with the first half, and a merge keeps both lessons' notes.
- Removing a lesson, discarding a draft or deleting a course is refused once if what it would drop has changed elsewhere. A move is refused if the lesson that it goes before has gone.
- Each lesson of each edition, the current one too, has "Add to draft". That puts a new lesson at the end of the draft, with that edition's title, minutes and notes, even if the draft still has that lesson. It counts toward the limits as any new lesson does. She stays on the tab, and is told every skill that it teaches, or why it was refused.
- That lesson's skills are what they've become by the changes of later editions and of the draft. The new names stand where the first old one stood, and each is listed once. It's refused if it would end up with over 30, however many it had along the way, or if it taught only some of the skills of a combine.
- A draft whose only difference is its changes to skills, as after a rename and a rename back, can be published.
- The preview follows learners' progress as it happens. If there's no room to publish, it says so, and still shows its figures.
- A course's title and summary change at once, with no new edition. A course can be deleted only until it's first published.
- The first screen has all the courses that someone is taking, and the others 30 at a time, the last to be started first. An author sees her editions five at a time.

A learner's path:
- Work in the current edition earns credit too. So a review lesson whose skills were all taught earlier is credited without being taken, which the draft points out, and one tick on a recap of every skill finishes the course. A credited lesson can still be checked off.
- If several finished lessons taught a skill, the first one that the learner finished gets the credit. A path gives the name that the skill had there, if that differs, and names the lesson that earned each part of a combined skill. With only some parts covered, the skill is missing and no lesson is named.
- A second tick keeps the first one's date. A tick from a screen that still shows an earlier edition is refused, and the learner is told why.
- Everyone who opens a course sees the current edition's note, and no earlier one. A learner who has work from an earlier edition, and hasn't finished, also reads "Your path shows what your finished lessons count toward."
- Someone who leaves a course keeps their work and their finish, and finds them again if they come back.

Finishing:
- A finish is dated when its last skill was covered, or when its edition came out, if that was later. Lessons that are added afterward are optional.
- Publishing can finish someone, by dropping the last skill that they lacked. So whenever a draft drops skills of the current edition, the Publish dialog names the first ten, counts the rest, and says how many enrolled learners would finish, even if none. It adds that those finishes are final and that people who have left can finish too, in the same words whether or not anyone has left.
- An untick asks first just when it would take a finish away, even on a screen that doesn't yet show the finish. Cancel keeps the tick, the finish and its date. If a later tick in the same edition covers those skills too, nothing is asked, and the finish then has that tick's date.

Accounts:
- An invitation's sender is whoever last invited that address. Changing the invitee's role, or their asking for a new link, doesn't change that.
- A change that's refused for a limit gives the limit and how much is used. The characters in a size are Unicode code points, so "é" and "🎓" are one each, and a letter with a separate accent is two.
