#!/usr/bin/env python3
"""Takes the largest allowed course through two editions, on the built server."""
import contextlib
import json
import os
import subprocess
import time
import urllib.request

URL = os.environ["URL"]
EMAIL, PASSWORD = "author@example.com", "a-password"
browser = urllib.request.build_opener(urllib.request.HTTPCookieProcessor())


def call(name, **arguments):
    body = json.dumps(arguments, ensure_ascii=False).encode()
    headers = {"content-type": "application/json", "origin": URL}
    with browser.open(urllib.request.Request(f"{URL}/_calls/{name}", body, headers), timeout=60) as reply:
        return json.loads(reply.read() or "null")


def longest(prefix, characters):
    """Pads a text to its limit, with a character that takes four bytes."""
    return prefix.ljust(characters, "\U0001F393")


def publish(course_id):
    outline = call("cohort/preview", course_id=course_id)["outline"]
    call("publishing/publish", seen=outline, note=longest("Note", 600))
    return outline["lessons"]


def play():
    call("account/sign_in", email=EMAIL, password=PASSWORD)
    course_id = call("courses/create", details={"title": "Everything", "summary": ""})
    for number in range(200):
        call("drafting/add_lesson", course_id=course_id, details={
            "title": longest(f"Lesson {number}", 120),
            "minutes": 6000,
            "skills": [longest(f"Skill {number}.{i}", 60) for i in range(30)],
            "notes": longest("Notes", 4000),
        })

    lessons = publish(course_id)
    call("learning/enroll", course_id=course_id)
    for lesson in lessons:
        call("learning/set_done", lesson_id=lesson["id"], course_id=course_id, edition=1, is_done=True)

    change = {"was": lessons[0], "now": {**lessons[0], "skills": ["Something new"]}}
    call("drafting/update_lesson", course_id=course_id, id=lessons[0]["id"], change=change)
    publish(course_id)
    progress = call("learning/journey", course_id=course_id)["course"]["progress"]
    assert progress["finish"]["edition"] == 1, progress
    assert progress["credited"] == {"lessons": 199, "minutes": 199 * 6000}, progress


def wait_for_server():
    for _ in range(300):
        with contextlib.suppress(OSError):
            return browser.open(f"{URL}/healthz", timeout=5).close()
        time.sleep(0.1)
    raise SystemExit("The server didn't start.")


settings = {**os.environ, "ADMIN_EMAIL": EMAIL, "ADMIN_PASSWORD": PASSWORD}
with subprocess.Popen([os.environ["PROGRAM"]], env=settings) as server:
    try:
        wait_for_server()
        play()
    finally:
        server.terminate()
