# Reviews

## 2027-01-09, of ec4e79f
I found three bugs, all in how typed text is compared or read. I found no way to see another's private rating, to lose saved data, or to be offered a rated entry or a later book of a recorded series.

### What I tried
All of it was on the built server, by HTTP or in Chromium.
- 2,500 random changes by ten readers and a bookseller: ratings, marks, picks, withdrawals and a disabled account. After each, a first screen matched a model that I wrote for the review. No screen there reached twenty recommendations.
- A visitor, a reader and a bookseller on routes above their rank, disabling and enabling twice, two booksellers confirming one import at once, and a kill and restart.
- Stock lists with a byte order mark, CR line ends, blank rows, stray quotes, a repeated header, UTF-16, odd numbers, and 20,000 rows.
- Forms left open while another device or an import changed the same thing, double clicks, dragging in a series, Back during a confirmation and after signing out, a session that ends with a private review open, and bad addresses.

### Bugs, worst first
**1. A reader can take a bookseller's name by adding an invisible character.**
- Input: a bookseller is called "June Park". At Your account, a reader changes their name to "June Park" followed by U+FFFC.
- Right answer: it's refused. NOTES.md says that no account can take a name that looks like another's, ignoring invisible characters. U+200B in the same place is refused.
- What it did: it saved the name. In Chromium, both people's reviews are signed "June Park", at the same width and with the same avatar. U+FFF9 and U+2800 (a blank) get through too. So does a name of only U+200E, which leaves a review with no visible name or link to its writer, though a name of only U+200B is refused as blank.

**2. Some styles of quote and dash make a second book, which is then offered to someone who rated the first.**
- Input: import these rows. Ann has rated three other books, and gives the first of these five stars.

      title,author,genre
      "The ""Genius""",Theodore Dreiser,Fiction
      The „Genius“,Theodore Dreiser,Fiction
      The «Genius»,Theodore Dreiser,Fiction
      The ‘Genius’,Theodore Dreiser,Fiction

- Right answer: one new book, and nothing by Dreiser for Ann. NOTES.md says that comparing titles ignores "the style of a quote or a dash", and a row for The “Genius” does mean the first book.
- What it did: four new books, with none flagged. Ann's "More by authors you loved" offers The „Genius“. Likewise, Catch-22 with U+FE58 (a small em dash) or U+2212 (a minus) previews as another book, though with an en dash it doesn't.

**3. An ISBN with some styles of hyphen is refused.**
- Input: 978－0－14－143958－7, with full-width hyphens (U+FF0D), for a new book or in a stock list.
- Right answer: it's 9780141439587. NOTES.md says "Hyphens and spaces of any style are ignored".
- What it did: it said that this "isn't an ISBN. Check its digits.", and the import skipped the row. Rows with a small hyphen (U+FE63), a soft hyphen (U+00AD) or a zero-width space were skipped too.

### For the owner to decide
I saw each of these. They follow the written rules, or need an unlikely shop, so I don't count them as bugs.
1. **Should a row be flagged if its ISBN is another book's, and its title is new?** Dune has 9780441172719, and a row gives that ISBN by mistake to Wolf Hall, as book 1 of Cromwell. Wolf Hall isn't added, and Dune becomes book 1 of Cromwell. The preview counts one book that gains something, and skips and flags nothing. If two new books in a file share an ISBN, the second is left out just as quietly.
2. **Should "More by authors you loved" offer another edition of the book that you rated?** A list with Emma and "Emma (Penguin Classics)", both by Jane Austen, makes two books and no flag. A reader who gives Emma five stars is then offered the Penguin edition, and not Persuasion. The two can't be merged, though a bookseller can withdraw one.
3. **Is the limit that each row is judged by itself still acceptable?** The Farthest Shore's row as book 3 was skipped, and its row with no series added it loose. Once one person had shared five stars for it, the new section offered it to a reader who loved another Le Guin, before A Wizard of Earthsea. The two readers weren't matches.
4. **Are near-miss names still acceptable?** As README.md says, "June Park." and "June Pаrk" with a Cyrillic "а" are both accepted beside June Park. The second would fool a reader as well as bug 1 does.
5. **Does the first screen have to cope with a match who loved much of a very long series?** If the reader has rated none of it, their screen takes 0.1 s for 500 books loved of 500, 2.7 s for 3,000 of 3,000, and 6 s for 1,000 of 20,000. At 6,000 of 20,000 it fails after 30 s with a 504. Eight matches who each loved 300 of 3,000 take 1.6 s.
6. **Is "Anonymous" an author?** Five stars for Beowulf offers Go Ask Alice.
7. **May a reader put back words that were taken down?** Saving the same review again puts it straight back on the board.

NOTES.md's open question is as it says: the card offered another author's first book of a series, though the loved author had an unread book outside it.
