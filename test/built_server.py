"""Starts the built server for a script, and calls it as the page would."""
import contextlib
import json
import os
import pathlib
import re
import subprocess
import time
import urllib.error
import urllib.request

URL = os.environ["URL"]
LOG = pathlib.Path("server.log")
SOURCE = pathlib.Path(__file__).resolve().parent.parent / "src"

def wait_for_log(pattern):
    for _ in range(3000):
        if found := re.search(pattern, LOG.read_text(errors="replace"), re.DOTALL):
            return found
        time.sleep(0.01)
    raise SystemExit(f"The server never logged {pattern}")

@contextlib.contextmanager
def running(**limits):
    settings = {**os.environ, "SMTP": "log", **{name: str(limit) for name, limit in limits.items()}}
    with LOG.open("w") as log, subprocess.Popen([os.environ["PROGRAM"]], env=settings, stderr=log) as server:
        try:
            wait_for_log("listening on")
            yield
        finally:
            server.terminate()

class Member:
    """Someone who is signed in, and has just joined if they're new."""

    def __init__(self, name, is_new=True):
        self.browser = urllib.request.build_opener(urllib.request.HTTPCookieProcessor())
        account = {"name": name, "email": f"{name}@example.com", "password": "a-password"}
        if not is_new:
            self.call("account/sign_in", email=account["email"], password=account["password"])
            return
        self.call("account/join", **account, code=None)
        code = wait_for_log(rf'to "{name}@example\.com".*?mail: +(\S+)\n')[1]
        self.call("account/join", **account, code=code)

    def call(self, route, **arguments):
        body = json.dumps(arguments, ensure_ascii=False).encode()
        headers = {"content-type": "application/json", "origin": URL}
        request = urllib.request.Request(f"{URL}/_calls/{route}", body, headers)
        try:
            with self.browser.open(request, timeout=60) as reply:
                return json.loads(reply.read() or "null")
        except urllib.error.HTTPError as refusal:
            raise AssertionError(f"{route}: {refusal.code} {refusal.read().decode()}") from None

def longest(prefix, characters):
    """Pads a text to its limit, with a character that takes four bytes."""
    return prefix.ljust(characters, "\U0001F393")

def draft_largest_course(author):
    course_id = author.call("courses/create", details={"title": "Everything", "summary": ""})
    add_longest_lessons(author, course_id, range(200))
    return course_id

def add_longest_lessons(author, course_id, numbers):
    for number in numbers:
        author.call("drafting/add_lesson", course_id=course_id, details={
            "title": longest(f"Lesson {number}", 120),
            "minutes": 6000,
            "skills": [longest(f"Skill {number}.{i}", 60) for i in range(30)],
            "notes": longest("Notes", 4000),
        })

def publish(author, course_id):
    outline = author.call("cohort/preview", course_id=course_id)["outline"]
    author.call("publishing/publish", seen=outline, note=longest("Note", 600))
    return outline["lessons"]

def check_off(learner, course_id, lessons, edition=1):
    for lesson in lessons:
        learner.call("learning/set_done", lesson_id=lesson["id"], course_id=course_id, edition=edition, is_done=True)

def course_queries():
    """Gives the module, the name and the parameters of each query that isn't about accounts."""
    for file in sorted(SOURCE.rglob("*.stet")):
        code = file.read_text()
        part_of = re.search(r"^part of (\w+)", code, re.MULTILINE)
        module = part_of[1] if part_of else file.stem
        if module not in ("account", "people"):
            for name, parameters in re.findall(r"export query (\w+)\(([^)]*)\)", code):
                yield module, name, re.findall(r"(\w+):", parameters)

def ask_every_query(author, course_id):
    learner_id = author.call("cohort/members", course_id=course_id)[0]["id"]
    ids = {"id": course_id, "course_id": course_id, "learner_id": learner_id}
    for module, name, parameters in course_queries():
        author.call(f"{module}/{name}", **{key: ids[key] for key in parameters if key in ids})
