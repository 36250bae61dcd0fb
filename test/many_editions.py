#!/usr/bin/env python3
"""Publishes more of the largest course than would fit in one request's memory."""
from built_server import Member, ask_every_query, check_off, draft_largest_course, publish, running

EDITIONS = 64  # Each takes 4.7 MB, and a request may use 268 MB.

with running(MAX_ACCOUNT_SIZE=100_000_000):
    author, graduate, bystander = Member("ann"), Member("bo"), Member("cy")
    course_id = draft_largest_course(author)
    lessons = publish(author, course_id)
    graduate.call("learning/enroll", course_id=course_id)
    check_off(graduate, course_id, lessons)
    for number in range(2, EDITIONS + 1):
        author.call("drafting/move_lesson", course_id=course_id, id=lessons[0]["id"], next_id=None)
        lessons.append(lessons.pop(0))
        outline = {"course_id": course_id, "number": number, "lessons": lessons}
        author.call("publishing/publish", seen=outline, note="")

    bystander.call("learning/catalog")
    progress = graduate.call("learning/journey", course_id=course_id)["course"]["progress"]
    assert progress["finish"]["edition"] == 1, progress

    # The author can still do all of her work.
    details = {"title": "One more", "minutes": 5, "skills": ["Something new"], "notes": ""}
    author.call("drafting/remove_lesson", course_id=course_id, seen=lessons[0])
    author.call("drafting/add_lesson", course_id=course_id, details=details)
    author.call("drafting/remove_lesson", course_id=course_id, seen=lessons[2])
    author.call("drafting/bring_back_lesson", course_id=course_id, number=1, id=lessons[2]["id"])
    change = {"was": lessons[1], "now": {**lessons[1], "minutes": 5}}
    author.call("drafting/update_lesson", course_id=course_id, id=lessons[1]["id"], change=change)
    ask_every_query(author, course_id)
    publish(author, course_id)
