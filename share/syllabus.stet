// What a course is made of. A form shows the message that follows each `where`.

pub type Title = Text
  where not it.is_blank() and it.char_count() <= 120, "Enter a title of up to 120 characters."

pub type Summary = Text where it.char_count() <= 600, "Keep this to 600 characters."

pub data CourseDetails { title: Title, summary: Summary }
