#!/usr/bin/env python3
# Fills the catalog with the books that cost most, and opens each screen that reads all of them.
# It's too slow for the gate, so run it by hand, from an empty folder:
#     PROGRAM=…/tmp/main PORT=8099 …/slow/fill_with_largest_books.py
import os, sys
sys.path.append(os.path.join(os.path.dirname(__file__), "..", "test"))
from built_server import ROW_COUNT, counts, server

MAX_BOOKS, ROWS_PER_FILE = 100_000, ROW_COUNT // 5
BLURB = "📚" * 1_000


def longest(letter, size, n):
    return letter * (size - 6) + f"{n:06}"


# The longest to sort, to search, to send as JSON, and to compare.
LETTERS = {"sorted": "🌀", "searched": "한", "sent": "\x01", "compared": "\ufdfa"}


def all_apart(letter, n):
    author = longest("한" if letter == "\ufdfa" else letter, 100, n)
    return f"{longest(letter, 150, n)},{author},Crime,{BLURB},{author},1"


def one_author_and_series(letter, n):
    return f"{longest(letter, 150, n)},{'📚' * 100},Crime,{BLURB},{'📚' * 100},{n + 1}"


for name, letter in LETTERS.items():
    for row in [all_apart, one_author_and_series]:
        print(f"## {name}, {row.__name__}")
        with server(f"{name}-{row.__name__}") as june:
            for first in range(0, MAX_BOOKS, ROWS_PER_FILE):
                rows = "\n".join(row(letter, first + n) for n in range(ROWS_PER_FILE))
                file = f"title,author,genre,blurb,series,number\n{rows}"
                assert counts(june.import_file(file, seconds=30))[0] == ROWS_PER_FILE
            assert counts(june.preview(file, seconds=30)) == (0, 0, 0, 0, 0)

            for order in ["title", "best_loved", "most_rated"]:
                found = june.call("catalog/browse", search={"order": order})
                assert found["total"] == MAX_BOOKS
            assert june.call("catalog/browse", search={"words": "099999"})["total"] == 1
            assert len(june.call("stock/list", seconds=10)) == MAX_BOOKS
            all_series = june.call("series/list", seconds=10)
            assert sum(len(series["books"]) for series in all_series) == MAX_BOOKS
            assert june.call("series/loose_books", words="") == []

            loved = [tile["jacket"]["id"] for tile in found["books"][:3]]
            june.call("catalog/book", seconds=10, id=loved[0])
            for book_id in loved:
                june.rate(book_id, 5)
            assert len(june.by_authors()) == (0 if row is all_apart else 1)
