#!/usr/bin/env python3
# Imports stock lists of the largest size through the built server, and recommends from them, within
# the tickets' times.
import time
from built_server import MAX_BYTES, ROW_COUNT, counts, isbn, server, stock_list


def novel(n):
    place = f"Saga {n // 4},{n % 4 + 1}" if n < 4_000 else ","
    return f"Novel {n},Writer {n % 997},Fiction,{isbn(n)},{'b' * 1_000},{place}"


novels = stock_list(novel)

with server("novels") as june:
    last = june.preview(novels.replace("Fiction", "Cookery"))["skipped"][-1]
    assert (last["row_number"], last["reason"]) == (20_001, "“Cookery” isn't one of the genres.")
    assert "20,000 rows" in june.preview(f"{novels}\n{novel(0)}", status=400)["message"]
    assert "too large" in june.preview(novels.ljust(MAX_BYTES + 1), status=400)["message"]
    assert counts(june.import_file(novels.ljust(MAX_BYTES))) == (ROW_COUNT, 1_000, 0, 0, 0)

with server("novels") as june:
    assert len(june.call("stock/list")) == ROW_COUNT
    assert [len(series["books"]) for series in june.call("series/list")] == [4] * 1_000
    assert len(june.call("series/loose_books", words="")) == 20
    assert june.call("catalog/browse", search={"words": "novel"})["total"] == ROW_COUNT
    [found] = june.call("catalog/browse", search={"words": isbn(19_999)})["books"]
    assert found["jacket"]["title"] == "Novel 19999"
    assert june.call("for_you/page")["recommendations"] == []
    assert counts(june.preview(novels)) == (0, 0, 0, 0, 0)

# Each of these would take minutes if a row's work grew with the rows before it.
with server("poems") as june:
    one_series = stock_list(lambda n: f"Poems,Poet {n},Poetry,,,Poets,{ROW_COUNT - n}")
    assert counts(june.import_file(one_series)) == (ROW_COUNT, 1, 0, 0, ROW_COUNT)
    all_flagged = stock_list(lambda n: f"Poems,Bard {n},Poetry,,,,")
    assert counts(june.import_file(all_flagged)) == (ROW_COUNT, 0, 0, 0, ROW_COUNT)
    one_book = stock_list(lambda n: f"Poems,Poet 0,Poetry,{isbn(n)},,,")
    assert counts(june.import_file(one_book)) == (0, 0, 1, 0, 0)

# The keys of these names take more memory than a request may usually have.
with server("korean") as june:
    long_names = stock_list(lambda n: f"{'한' * 145}{n},{'한' * 100},Crime,,,{'한' * 95}{n},1")
    assert counts(june.import_file(long_names, seconds=60)) == (ROW_COUNT, ROW_COUNT, 0, 0, 0)

# She has read all ten books by each of her hundred latest authors, and one by each of ten others.
with server("authors") as june:
    june.import_file("title,author,genre\nAda,A,Crime\nKim,K,Crime\nNana,N,Crime")
    june.import_file(stock_list(lambda n: f"Novel {n},Writer {n // 10},Fiction,,,,"))
    for book_id in ["ada", "kim", "nana"]:
        june.rate(book_id, 3)
    for n in range(1_000, 1_100, 10):
        june.rate(f"novel-{n}", 5)
        time.sleep(0.05)  # so that no two have the same date
    for n in range(1_000):
        june.rate(f"novel-{n}", 5)
    assert june.by_authors() == [(f"Novel {n + 1}", f"Novel {n}") for n in range(1_090, 1_030, -10)]

# Every book leads to the first, so this would take minutes if the series were read for each.
with server("saga") as june:
    june.import_file(stock_list(lambda n: f"Part {n},Writer {n % 3},Fiction,,,Saga,{n + 1}"))
    for n in [3, 4, 5]:
        june.rate(f"part-{n}", 5)
    assert [title for title, _ in june.by_authors()] == ["Part 0"]
