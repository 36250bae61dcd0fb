#!/usr/bin/env python3
"""One account stores all that it can, on the built server with no limits set."""
from built_server import Member, check_off, draft_largest_course, publish, running


def refusal(action):
    try:
        action()
    except AssertionError as refused:
        return str(refused)
    return "accepted"


def start_course(author):
    return author.call("courses/create", details={"title": "Another", "summary": ""})


def publish_again(author, course_id):
    first = author.call("drafting/workbench", course_id=course_id)["outline"]["lessons"][0]
    author.call("drafting/move_lesson", course_id=course_id, id=first["id"], next_id=None)
    return publish(author, course_id)


with running():
    author, learner = Member("ann"), Member("bo")
    course_id = draft_largest_course(author)  # Its size is 1,224,000.
    for _ in range(7):
        lessons = publish_again(author, course_id)
    assert "10,000,000. You've used 9,796,200," in refusal(lambda: publish_again(author, course_id))

    for _ in range(99):
        start_course(author)
    assert "up to 100 courses, and you have 100." in refusal(lambda: start_course(author))

    learner.call("learning/enroll", course_id=course_id)
    check_off(learner, course_id, lessons, edition=7)
    untick = {"lesson_id": lessons[0]["id"], "course_id": course_id, "edition": 7, "is_done": False}
    assert "would_lose_finish" in refusal(lambda: learner.call("learning/set_done", **untick))
    learner.call("learning/set_done", **untick, gives_up_finish=True)
