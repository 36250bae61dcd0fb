#!/usr/bin/env python3
"""Starts on data that was saved before skills could be changed, by the build of commit fd11345.

It has a course whose draft moves CPR to the end, and four learners. The last of them has finished.
"""
import pathlib
import tarfile

from built_server import Member, publish, running

with tarfile.open(pathlib.Path(__file__).with_name("data_before_changes.tar.gz")) as archive:
    archive.extractall()


def expect_figures_as_before(author, course_id):
    figures = {it["name"]: it["progress"] for it in author.call("cohort/members", course_id=course_id)}
    assert [figures[name]["minutes_left"] for name in "abcd"] == [50, 110, 90, 0], figures
    assert figures["d"]["finish"] == {"edition": 1, "at": "2027-01-08T12:53:37.046Z"}, figures


with running():
    author = Member("ann", is_new=False)
    course_id = author.call("courses/mine")[0]["id"]
    outline = author.call("drafting/workbench", course_id=course_id)["outline"]
    assert [lesson["title"] for lesson in outline["lessons"]] == ["Airway", "Breaths", "CPR"], outline
    expect_figures_as_before(author, course_id)

    author.call("drafting/rename_skill", course_id=course_id, skill="Compresions", name="Compressions")
    assert publish(author, course_id)[2]["skills"] == ["Compressions"]
    expect_figures_as_before(author, course_id)

with running():
    expect_figures_as_before(author, course_id)
