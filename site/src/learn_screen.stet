// The first screen has the courses that someone is taking, and those that they could.
import icons { Icon }
import ../../src/learning { Listing }
import ./layout { Shell }
import ./progress_views { ProgressFigures }
import ./syllabus_views { lesson_count, study_time }

view LearnScreen(before: Text?) at "/" in Shell {
  live catalog = await Server.learning.catalog(before)
  live taking = @catalog.taking
  live others = @catalog.others

  <title>"Your courses"</title>
  <h1>"Your courses"</h1>
  if @taking.is_empty() and @others.is_empty() and before is none {
    <div class="empty">
      <Icon name={icons.graduation_cap}/>
      <h2>"No course has been published yet"</h2>
      <a class="button" href="/teach">"Write the first"</a>
    </div>
  } else if @taking.is_empty() {
    <p class="muted">"You aren't taking a course yet. Choose one below."</p>
  } else {
    <ul class="course-cards taking">
      for course in @taking { <CourseCard course={course}/> }
    </ul>
  }
  if not @others.is_empty() or before is not none {
    <section>
      <h2>"Open to enroll"</h2>
      <ul class="course-cards others">
        for course in @others { <CourseCard course={course}/> }
      </ul>
      <div class="row">
        if before is not none { <a href="/">"Newest courses"</a> }
        if @catalog.next_page is some(last_id) { <a href="/?before={last_id}">"Older courses"</a> }
      </div>
    </section>
  }
}

view CourseCard(course: Listing) {
  <li class="card course-card">
    <h3><a href="/courses/{course.id}">{course.details.title}</a></h3>
    <small class="muted">
      "By {course.author} · {lesson_count(course.lessons)} · {study_time(course.minutes)}"
    </small>
    <p class="summary">{course.details.summary}</p>
    if course.is_enrolled {
      if course.progress.finish is none and course.next_lesson is some(title) {
        <p class="up-next"><span class="badge warning">"Up next"</span>" {title}"</p>
      }
      <ProgressFigures progress={course.progress}/>
    }
  </li>
}
