#!/usr/bin/env python3
"""Checks the sizes that README.md gives for a path that's too large to send."""
import pathlib
import sys

sys.path.append(str(pathlib.Path(__file__).resolve().parent.parent / "test"))
from built_server import Member, check_off, longest, publish, running


def add_lesson(author, course_id, skills):
    details = {"title": longest("Lesson", 120), "minutes": 5, "skills": skills, "notes": ""}
    author.call("drafting/add_lesson", course_id=course_id, details=details)


def teach_only(author, course_id, skills):
    for lesson in author.call("drafting/workbench", course_id=course_id)["outline"]["lessons"]:
        author.call("drafting/remove_lesson", course_id=course_id, seen=lesson)
    add_lesson(author, course_id, skills)


def combine_all(author, course_id, names):
    for number in range(len(names)):
        if len(names) == 1:
            return names[0]
        whole = longest(f"Whole {number}", 60)
        teach_only(author, course_id, names[:10])
        author.call("drafting/combine_skills", course_id=course_id, parts=names[:10], name=whole)
        names = names[10:] + [whole]
        if number % 100 == 99:
            publish(author, course_id)


def split_into(author, course_id, whole, count):
    names = [whole]
    while len(names) < count:
        parts = [longest(f"P{len(names)}.{i}", 60) for i in range(10)]
        teach_only(author, course_id, names[:1])
        author.call("drafting/split_skill", course_id=course_id, skill=names[0], parts=parts)
        names = names[1:] + parts
    return names[:count]


def is_sent(author, learner, finished, skills_before, lessons, skills_after):
    """The skills of the finished lessons are combined into one, which each later lesson has parts of."""
    course_id = author.call("courses/create", details={"title": "Everything", "summary": ""})
    for number in range(finished):
        add_lesson(author, course_id, [longest(f"S{number}.{i}", 60) for i in range(skills_before)])
    first = publish(author, course_id)
    learner.call("learning/enroll", course_id=course_id)
    check_off(learner, course_id, first)

    whole = combine_all(author, course_id, [skill for lesson in first for skill in lesson["skills"]])
    skills = split_into(author, course_id, whole, skills_after)
    teach_only(author, course_id, skills)
    for _ in range(lessons - 1):
        add_lesson(author, course_id, skills)
    publish(author, course_id)

    learner.call("learning/catalog")
    try:
        learner.call("learning/journey", course_id=course_id)
    except AssertionError as refusal:
        assert " 507 " in str(refusal), refusal
        return False
    return True


with running():
    people = Member("ann"), Member("bo")
    assert is_sent(*people, finished=100, skills_before=30, lessons=140, skills_after=1)
    assert not is_sent(*people, finished=100, skills_before=30, lessons=160, skills_after=1)
    assert is_sent(*people, finished=100, skills_before=30, lessons=60, skills_after=30)
    assert not is_sent(*people, finished=100, skills_before=30, lessons=80, skills_after=30)
    assert is_sent(*people, finished=70, skills_before=1, lessons=200, skills_after=30)
    assert not is_sent(*people, finished=80, skills_before=1, lessons=200, skills_after=30)
