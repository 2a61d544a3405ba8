#!/usr/bin/env python3
# Disables and enables a reader whose reviews are more than the 64 MiB that the store would
# ordinarily let one change write.
import signal
from concurrent.futures import ThreadPoolExecutor
from functools import partial
from built_server import Client, server

BOOK_COUNT, THREAD_COUNT = 30_000, 16
OPINION = {"stars": 5, "review": "😀" * 600, "is_private": False}
SECONDS = 120  # This is a test of size, and not of speed.


def add_and_review(cookie, numbers):
    call = partial(Client(cookie).call, seconds=SECONDS)
    for number in numbers:
        book_id = call("stock/add", details={"title": f"Book {number}", "author": "A"})
        call("ratings/save", book_id=book_id, change={"was": None, "now": OPINION})


# Each start adds an admin, which gives two accounts with no mail.
with server("data", email="bo@example.com", stop_with=signal.SIGTERM) as bo:
    shares = [range(first, BOOK_COUNT, THREAD_COUNT) for first in range(THREAD_COUNT)]
    with ThreadPoolExecutor(THREAD_COUNT) as pool:
        list(pool.map(lambda numbers: add_and_review(bo.cookie, numbers), shares))

with server("data", stop_with=signal.SIGTERM) as june:
    call = partial(june.call, seconds=SECONDS)
    [listed] = call("regulars/list")["others"]
    assert listed["rating_count"] == BOOK_COUNT
    board = call("reviews/board")

    call("people/set_disabled", id=listed["id"], is_disabled=True)
    assert call("regulars/list")["others"] == [] and call("reviews/board")["posts"] == []

    call("people/set_disabled", id=listed["id"], is_disabled=False)
    assert call("regulars/list")["others"] == [listed] and call("reviews/board") == board
