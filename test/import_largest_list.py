#!/usr/bin/env python3
# Imports stock lists of the largest size through the built server. Unless a call says otherwise, a
# preview or an import has ten seconds, and a query has two.
from built_server import MAX_BYTES, ROW_COUNT, counts, isbn, server, stock_list


def novel(n):
    place = f"Saga {n // 4},{n % 4 + 1}" if n < 4_000 else ","
    return f"Novel {n},Writer {n % 997},Fiction,{isbn(n)},{'b' * 1_000},{place}"


def the_largest_file_is_saved_and_outlasts_a_crash():
    novels = stock_list(novel)
    with server("novels") as june:
        last = june.preview(novels.replace("Fiction", "Cookery"))["skipped"][-1]
        assert last["row_number"] == 20_001
        assert last["reason"] == "“Cookery” isn't one of the genres."
        assert "20,000 rows" in june.preview(f"{novels}\n{novel(0)}", status=400)["message"]
        assert "too large" in june.preview(novels.ljust(MAX_BYTES + 1), status=400)["message"]
        assert counts(june.import_file(novels.ljust(MAX_BYTES))) == (ROW_COUNT, 1_000, 0, 0, 0)

    with server("novels") as june:
        assert len(june.call("stock/list")) == ROW_COUNT
        assert [len(series["books"]) for series in june.call("series/list")] == [4] * 1_000
        assert len(june.call("series/loose_books", words="")) == 20
        assert june.call("catalog/browse", search={"words": "novel"})["total"] == ROW_COUNT
        [found] = june.call("catalog/browse", search={"words": isbn(19_999)})["books"]
        assert found["jacket"]["title"] == "Novel 19999"
        assert june.call("for_you/page")["recommendations"] == []
        assert counts(june.preview(novels)) == (0, 0, 0, 0, 0)


# Each of these would take minutes if a row's work grew with the rows before it.
def rows_that_share_a_series_a_title_or_a_book_are_quick():
    with server("poems") as june:
        one_series = stock_list(lambda n: f"Poems,Poet {n},Poetry,,,Poets,{ROW_COUNT - n}")
        assert counts(june.import_file(one_series)) == (ROW_COUNT, 1, 0, 0, ROW_COUNT)
        all_flagged = stock_list(lambda n: f"Poems,Bard {n},Poetry,,,,")
        assert counts(june.import_file(all_flagged)) == (ROW_COUNT, 0, 0, 0, ROW_COUNT)
        one_book = stock_list(lambda n: f"Poems,Poet 0,Poetry,{isbn(n)},,,")
        assert counts(june.import_file(one_book)) == (0, 0, 1, 0, 0)


# The keys of these names take more memory than a request may usually have.
def the_longest_korean_names_fit_in_memory():
    with server("korean") as june:
        long_names = stock_list(lambda n: f"{'한' * 145}{n},{'한' * 100},Crime,,,{'한' * 95}{n},1")
        assert counts(june.import_file(long_names, seconds=60)) == (ROW_COUNT, ROW_COUNT, 0, 0, 0)


the_largest_file_is_saved_and_outlasts_a_crash()
rows_that_share_a_series_a_title_or_a_book_are_quick()
the_longest_korean_names_fit_in_memory()
