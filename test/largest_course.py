#!/usr/bin/env python3
"""Takes the largest allowed course through two editions, on the built server."""
from built_server import Member, check_off, draft_largest_course, publish, running

with running():
    author, graduate = Member("ann"), Member("bo")
    course_id = draft_largest_course(author)
    lessons = publish(author, course_id)
    graduate.call("learning/enroll", course_id=course_id)
    check_off(graduate, course_id, lessons)

    change = {"was": lessons[0], "now": {**lessons[0], "skills": ["Something new"]}}
    author.call("drafting/update_lesson", course_id=course_id, id=lessons[0]["id"], change=change)
    publish(author, course_id)
    progress = graduate.call("learning/journey", course_id=course_id)["course"]["progress"]
    assert progress["finish"]["edition"] == 1, progress
    assert progress["credited"] == {"lessons": 199, "minutes": 199 * 6000}, progress
