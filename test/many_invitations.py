#!/usr/bin/env python3
"""Disables an admin who has sent a great many invitations. An argument says how many."""
import concurrent.futures
import sys
import time

from built_server import Member, running

COUNT = int(sys.argv[1]) if sys.argv[1:] else 10_000

with running(ADMIN_EMAIL="admin@example.com", ADMIN_PASSWORD="a-password"):
    admin, leaver = Member("admin", is_new=False), Member("leaver")
    leaver_id = admin.call("people/list")[1]["id"]
    admin.call("people/set_role", id=leaver_id, role="admin")

    def invite(number):
        leaver.call("people/invite", name="Guest", email=f"guest{number}@example.com", role="admin")

    with concurrent.futures.ThreadPoolExecutor(16) as pool:
        list(pool.map(invite, range(COUNT)))

    start = time.perf_counter()
    admin.call("people/set_disabled", id=leaver_id, is_disabled=True)
    print(f"{time.perf_counter() - start:.2f} s")
    assert [person["name"] for person in admin.call("people/list")] == ["Admin", "leaver"]
