#!/usr/bin/env python3
"""Gives the largest allowed course all the changes to skills that an edition can have, each at its largest."""
from built_server import Member, add_longest_lessons, ask_every_query, check_off, longest, publish, running

with running():
    author, learner = Member("ann"), Member("bo")
    course_id = author.call("courses/create", details={"title": "Everything", "summary": ""})
    add_longest_lessons(author, course_id, range(1))
    lessons = publish(author, course_id)
    learner.call("learning/enroll", course_id=course_id)
    check_off(learner, course_id, lessons)

    # Each round would multiply the lessons behind a credit by ten, if they weren't named just once.
    originals = parts = lessons[0]["skills"][:10]
    for number in range(100):
        whole = longest(f"Whole {number}", 60)
        author.call("drafting/combine_skills", course_id=course_id, parts=parts, name=whole)
        parts = [longest(f"Part {number}.{i}", 60) for i in range(10)]
        author.call("drafting/split_skill", course_id=course_id, skill=whole, parts=parts)

    add_longest_lessons(author, course_id, range(1, 200))
    ask_every_query(author, course_id)
    check_off(learner, course_id, publish(author, course_id)[1:], edition=2)
    author.call("drafting/rename_skill", course_id=course_id, skill=parts[0], name="Renamed")
    author.call("drafting/combine_skills", course_id=course_id, parts=parts[1:], name="Combined")
    author.call("drafting/split_skill", course_id=course_id, skill="Combined", parts=["One", "Two"])
    ask_every_query(author, course_id)
    publish(author, course_id)

    journey = learner.call("learning/journey", course_id=course_id)
    assert journey["course"]["progress"]["credited"]["lessons"] == 200, journey["course"]
    sources = [source for source in journey["steps"][0]["sources"] if "Renamed" in source["skills"]]
    assert [source["former_names"] for source in sources] == [originals], sources

    # The first lesson comes back through all of those changes.
    drafted = author.call("drafting/workbench", course_id=course_id)["outline"]["lessons"]
    author.call("drafting/remove_lesson", course_id=course_id, seen=drafted[0])
    skills = author.call("drafting/bring_back_lesson", course_id=course_id, number=1, id=lessons[0]["id"])
    assert skills == ["Renamed", "One", "Two"] + lessons[0]["skills"][10:], skills
