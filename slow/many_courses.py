#!/usr/bin/env python3
"""One account starts more courses than would fit in a request's memory. This takes a few minutes."""
import pathlib
import sys
from concurrent.futures import ThreadPoolExecutor

sys.path.append(str(pathlib.Path(__file__).resolve().parent.parent / "test"))
from built_server import Member, ask_every_query, longest, publish, running

COURSES, PUBLISHED = 100_000, 40_000  # Each takes 3 KB, and a request may use 268 MB.


def start_course(author, is_published):
    details = {"title": longest("Title", 120), "summary": longest("Summary", 600)}
    course_id = author.call("courses/create", details=details)
    if is_published:
        lesson = {"title": longest("Lesson", 120), "minutes": 5, "skills": ["Skill"], "notes": ""}
        author.call("drafting/add_lesson", course_id=course_id, details=lesson)
        publish(author, course_id)
    return course_id


with running(MAX_COURSES=COURSES, MAX_ACCOUNT_SIZE=100_000_000), ThreadPoolExecutor(4) as pool:
    author, flooder = Member("ann"), Member("bo")
    course_id = start_course(author, True)
    author.call("learning/enroll", course_id=course_id)
    list(pool.map(lambda number: start_course(flooder, number < PUBLISHED), range(COURSES)))
    ask_every_query(author, course_id)
