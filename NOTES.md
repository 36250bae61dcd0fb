# Notes

## Open questions
- **Should an account's rate of saving be limited too?** It isn't. The server keeps its reply to each save for a day, so that a repeat isn't saved twice, and those replies count toward no limit. One account that saves its longest lesson over and over takes about 8 MB more memory a second, and if that fills the server, nobody can save until they expire. The alternative is a limit on calls, which would apply to learners too unless it left out their routes.

## Rules that always hold
Anyone who is signed in may write a course, and is its author. Anyone who is signed in may enroll in a published course, and is one of its learners. Staff and admins look after accounts, and have no more rights over a course than anyone else. A visitor sees only the sign-in form.

Credit and standing:
- A lesson is credited when, and only when, the lessons that the learner has checked off cover all of its skills.
- Each credit names the finished lessons that earned it.
- Publishing never takes away the standing of someone who has finished, even if they finished after the author opened her preview.
- Nobody loses a finish without having agreed to it.
- A finish keeps its edition and its date, whatever is published or done in later editions.
- Publishing never changes or removes anyone's completed work.
- What's published is the draft that the author previewed.

Who may do what:
- Only its author can change a course, draft its lessons or publish them.
- A published edition is never changed or removed.
- Only the learner can enroll themselves, leave, or check and uncheck their lessons.
- Work is recorded only for a lesson of the current edition, with that lesson's title and skills.
- No two lessons of a draft or an edition share an id, since work is kept by that.

What an account stores:
- Apart from discarding a draft, no change grows an account past a limit, even when several come at once.
- An account that's already over a limit keeps everything, and may make any change that doesn't add to that total.
- No limit affects what learners do.

Who may see what:
- Only its author sees a draft, or a course that has never been published.
- A learner's progress is seen only by them and, while they're enrolled, by the course's author.

## Other rules
- A typed name gets the course's spelling of a skill if they differ only in capitals or in white space. Any run of that inside a name counts as one space, and a new skill is saved with single spaces. A name's 60 characters are counted as it's typed.
- Look-alikes that a course already has stay separate. A name gets the one that's spaced as it is, or else the one that was published first, or else the first in the draft. Editing a lesson keeps the spacing of the skills that it has.
- A skill can't be renamed. It's known by its name, so a new name is a new skill that nobody has covered.
- In a lesson's form, Enter adds the skill that was typed, and never a longer one that's suggested. A comma or a semicolon ends a name, unless it's in double quotes.
- A half-written lesson stays on the device until it's saved or canceled, or its author's session ends. Escape keeps it, though it cancels any other form.
- Work in the current edition earns credit too. So a review lesson whose skills were all taught earlier is credited without being taken, which the draft points out, and one tick on a recap of every skill finishes the course.
- Time left is the full length of every lesson that's neither checked off nor credited. A partly covered lesson counts in full.
- A learner has finished once every lesson of an edition is checked off or credited while that edition is current. So publishing can finish someone, by dropping the last skill that they lacked.
- Such a finish is final. So whenever a draft drops skills of the current edition, the Publish dialog names the first ten, counts the rest, and says how many enrolled learners would finish, even if none. It adds that those finishes are final and that people who have left can finish too, in the same words whether or not anyone has left.
- Someone who has finished has no time left. Lessons that are added later are optional for them.
- A skill stays covered if one edition drops it and a later one brings it back.
- If several finished lessons taught a skill, the first one that the learner finished gets the credit.
- A credited lesson can still be taken and checked off.
- A learner may undo a finish while its edition is current, by unchecking a lesson. They're asked first, even on a screen that doesn't yet show the finish, and Cancel keeps the tick, the finish and its date.
- An untick that takes no finish away asks nothing. If a later tick in the same edition covers those skills too, the finish then has that tick's date.
- Work from an earlier edition can't be unchecked.
- A tick from a screen that still shows an earlier edition is refused, and the learner is told why.
- Learners' progress never holds up publishing. The preview follows it as it happens.
- Someone who leaves a course keeps their work and their standing, and finds them again if they come back.
- A split leaves the notes with the first lesson, and a merge keeps both lessons' notes.
- An author may enroll in her own course, and then counts as one of its learners.
- A draft can't be published if it's empty, or the same as the current edition.
- Removing a lesson, discarding a draft or deleting a course is refused once if what it would drop has changed elsewhere. A move is refused if the lesson that it goes before has gone.
- Everyone who opens a course sees the current edition's note, and no earlier one.
- The first screen has all the courses that someone is taking, and the others 30 at a time, the last to be started first. An author sees her editions five at a time.
- A course's title and summary change at once, with no new edition. A course can be deleted only until it's first published.
- A change that's refused for a limit gives the limit and how much is used. If there's no room to publish, the preview says so, and still shows its figures.
- The characters in a size are Unicode code points, so "é" and "🎓" are one each, and a letter with a separate accent is two.
- An edition has up to 200 lessons. A lesson teaches 1 to 30 skills, and takes 1 to 6,000 minutes.
