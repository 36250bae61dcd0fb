#!/usr/bin/env python3
"""Compares how long an author waits for every query, in courses with the most skills."""
import time

from built_server import Member, ask_every_query, check_off, publish, running


def running_course(author, learners, lessons_done, editions=1):
    course_id = author.call("courses/create", details={"title": "Everything", "summary": ""})
    for number in range(200):
        skills = [f"Skill {number:03}.{i:02}" for i in range(30)]
        details = {"title": f"Lesson {number}", "minutes": 5, "skills": skills, "notes": ""}
        author.call("drafting/add_lesson", course_id=course_id, details=details)

    lessons = publish(author, course_id)
    for learner in learners:
        learner.call("learning/enroll", course_id=course_id)
        check_off(learner, course_id, lessons[:lessons_done])

    for number in range(1, editions + 1):
        author.call("drafting/move_lesson", course_id=course_id, id=lessons[1]["id"], next_id=lessons[0]["id"])
        if number < editions:
            lessons = publish(author, course_id)
    return course_id


def seconds_for(author, course_id):
    start = time.perf_counter()
    ask_every_query(author, course_id)
    return time.perf_counter() - start


with running():
    author, learners = Member("ann"), [Member(f"learner{number}") for number in range(12)]
    courses = {
        "one lesson left": running_course(author, learners, 199),
        "finished": running_course(author, learners, 200),
        "many editions": running_course(author, learners, 199, editions=60),
    }

    # The courses take turns, and each keeps its best time, so a busy machine doesn't skew this.
    rounds = [{name: seconds_for(author, course_id) for name, course_id in courses.items()} for _ in range(7)]
    best = {name: round(min(times[name] for times in rounds), 3) for name in courses}
    print(best)
    assert max(best.values()) < 3 * best["one lesson left"], best
