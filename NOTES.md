# Notes

## Rules that always hold
Anyone who is signed in may write a course, and is its author. Anyone who is signed in may enroll in a published course, and is one of its learners. Staff and admins look after accounts, and have no more rights over a course than anyone else. A visitor sees only the sign-in form.

Credit and standing:
- A lesson is credited when, and only when, the lessons that the learner has checked off cover all of its skills.
- Whoever covered a skill has covered its new name, or each part that it's split into. Only someone who covered all of the skills that are combined has covered the result. That holds through any number of changes and editions.
- No chain of changes credits anyone with something that their finished lessons didn't teach.
- Changing skills, with no other edit, leaves every learner the same lessons to do, the same time left, and the same finish and date.
- Each credit names the finished lessons that earned it.
- Publishing never takes away the standing of someone who has finished, even if they finished after the author opened her preview.
- Nobody loses a finish without having agreed to it.
- A finish keeps its edition and its date, whatever is published or done in later editions.
- Publishing never changes or removes anyone's completed work.
- What's published is the draft that the author previewed, with the same changes to skills.

Bringing a lesson back:
- It adds that one lesson to the draft, and changes nothing else.
- No lesson comes back with a name that has been replaced.

Forms:
- A form saves every skill that the author typed or picked, and no other, or else tells her why it can't.

Who may do what:
- Nobody gets in by an invitation whose sender has since been disabled or demoted, unless it's from before senders were recorded.
- Only its author can change a course, draft its lessons or publish them.
- A published edition is never changed or removed.
- Only the learner can enroll themselves, leave, or check and uncheck their lessons.
- Work is recorded only for a lesson of the current edition, with that lesson's title and skills.
- No two lessons of a draft or an edition share an id, since work is kept by that.

What an account stores:
- Apart from discarding a draft, no change grows an account past a limit, even when several come at once.
- An account that's already over a limit keeps everything, and may make any change that doesn't add to that total.
- No limit affects what learners do.

Who may see what:
- Only its author sees a draft and its changes to skills, or a course that has never been published.
- A learner's progress is seen only by them and, while they're enrolled, by the course's author.

## Other rules
- An invitation's sender is whoever last invited that address. Changing the invitee's role, or their asking for a new link, doesn't change that.
- A typed name gets the course's spelling of a skill if they differ only in capitals or in white space. Any run of that inside a name counts as one space, and a new skill is saved with single spaces. A name's 60 characters are counted as it's typed.
- Look-alikes that a course already has stay separate. A name gets the one that's spaced as it is, or else the one that was published first, or else the first in the draft. Editing a lesson keeps the spacing of the skills that it has.
- Retyping a skill in a lesson's form makes a new skill that nobody has covered. Only a rename, a split or a combine carries credit to a new name.
- Those three changes are for skills that the draft teaches. Each rewrites every lesson that has them, with the new names where that lesson's first old one stood. They take effect when the draft is published, and a discard drops them.
- A split has 2 to 10 parts, and is refused if a lesson would have over 30 skills. A combine has 2 to 10 skills, and is refused, naming the lesson, if a lesson of the draft teaches just some of them.
- A change's new names differ from each other, and from every name in the course's editions, draft and changes. But a rename may change just the capitals or the spacing, or go back to a name that this skill had through renames alone. A field that takes one name takes it whole, with any commas.
- A replaced name isn't suggested. Typing it is refused, with up to ten of the names that it has become by now. A new name keeps its credit and its spelling while no lesson teaches it.
- If none of a change's old skills has been published, or comes from one that has, the lessons are rewritten and no change is kept. It then counts toward no limit on changes, and the old names are free again.
- A path gives the name that a skill had in the lesson that earned it, if that differs, and names the lesson that earned each part of a combined skill. With only some parts covered, the skill is missing and no lesson is named. Splitting it again doesn't bring those parts back. A path's list is never cut short.
- Earlier editions and finished work keep their names.
- On the Editions tab, each lesson has "Add to draft" under its own edition, the current one too. That puts a new lesson at the end of the draft, with that edition's title, minutes and notes, even if the draft still has that lesson. It counts toward the limits as any new lesson does. She stays on the tab, and is told every skill that it teaches, or why it was refused.
- Its skills are what they've become by the changes of later editions and of the draft. The new names stand where the first old one stood, and each is listed once. It's refused if it would end up with over 30, however many it had along the way, or if it taught only some of the skills of a combine.
- A skill isn't shown as new if it comes only from published ones. A changed skill is dropped only if the draft doesn't teach all that it became, and is then named as it is in the current edition. The map joins a lesson to those that teach anything that its skills became.
- In a field for skills, Enter adds the name that was typed, or a suggestion that she has moved to, and nothing else. It sends the form only if the field's text is empty and its list has closed.
- "Skills to combine" takes one name at a time, whole, with any commas or quote marks. Enter doesn't complete a part of a name. That stays as text, and has the form refused until it's finished or erased.
- A click on a name in a lesson's skills or a split's parts, or Backspace, puts it back to be corrected, in quotes if it needs them. Erasing it removes it, and Escape undoes the correction.
- A quote mark that begins a name is closed by the next one, other than an inch mark or a pair inside it. Until then commas don't end the name, and if it's never closed it's an ordinary character.
- A half-written lesson stays on the device until it's saved or canceled, or its author's session ends. A skill that she was typing comes back as one of its skills. Escape keeps the lesson, though it cancels any other form.
- Work in the current edition earns credit too. So a review lesson whose skills were all taught earlier is credited without being taken, which the draft points out, and one tick on a recap of every skill finishes the course.
- Time left is the full length of every lesson that's neither checked off nor credited. A partly covered lesson counts in full.
- A learner has finished once every lesson of an edition is checked off or credited while that edition is current. So publishing can finish someone, by dropping the last skill that they lacked.
- Such a finish is final. So whenever a draft drops skills of the current edition, the Publish dialog names the first ten, counts the rest, and says how many enrolled learners would finish, even if none. It adds that those finishes are final and that people who have left can finish too, in the same words whether or not anyone has left.
- Someone who has finished has no time left. Lessons that are added later are optional for them.
- A skill stays covered if one edition drops it and a later one brings it back.
- If several finished lessons taught a skill, the first one that the learner finished gets the credit.
- A credited lesson can still be taken and checked off.
- A learner may undo a finish while its edition is current, by unchecking a lesson. They're asked first, even on a screen that doesn't yet show the finish, and Cancel keeps the tick, the finish and its date.
- An untick that takes no finish away asks nothing. If a later tick in the same edition covers those skills too, the finish then has that tick's date.
- Work from an earlier edition can't be unchecked.
- A tick from a screen that still shows an earlier edition is refused, and the learner is told why.
- Learners' progress never holds up publishing. The preview follows it as it happens.
- Someone who leaves a course keeps their work and their standing, and finds them again if they come back.
- A split leaves the notes with the first lesson, and a merge keeps both lessons' notes.
- An author may enroll in her own course, and then counts as one of its learners.
- A draft can't be published if it's empty, or if it has the current edition's lessons and no changes to skills. One whose only difference is its changes, as after a rename and a rename back, can be.
- Removing a lesson, discarding a draft or deleting a course is refused once if what it would drop has changed elsewhere. A move is refused if the lesson that it goes before has gone.
- Everyone who opens a course sees the current edition's note, and no earlier one. A learner who has work from an earlier edition, and hasn't finished, also reads "Your path shows what your finished lessons count toward."
- The first screen has all the courses that someone is taking, and the others 30 at a time, the last to be started first. An author sees her editions five at a time.
- A course's title and summary change at once, with no new edition. A course can be deleted only until it's first published.
- A change that's refused for a limit gives the limit and how much is used. If there's no room to publish, the preview says so, and still shows its figures.
- There's no limit on how often an account saves.
- The characters in a size are Unicode code points, so "é" and "🎓" are one each, and a letter with a separate accent is two.
- An edition has up to 200 lessons, and up to 200 changes to skills. A lesson teaches 1 to 30 skills, and takes 1 to 6,000 minutes.
