# Reviews

## 2027-01-09, of ec4e79f
I found three bugs, all in how typed text is compared or read. I found no way to see another's private rating, to lose saved data, or to be offered a rated entry or a later book of a recorded series.

### What I tried
All of it was on the built server, by HTTP or in Chromium.
- 2,500 random changes by ten readers and a bookseller: ratings, marks, picks, withdrawals and a disabled account. After each, a first screen matched a model that I wrote for the review. No screen there reached twenty recommendations.
- A visitor, a reader and a bookseller on routes above their rank, disabling and enabling twice, two booksellers confirming one import at once, and a kill and restart.
- Stock lists with a byte order mark, CR line ends, blank rows, stray quotes, a repeated header, UTF-16, odd numbers, and 20,000 rows.
- Forms left open while another device or an import changed the same thing, double clicks, dragging in a series, Back during a confirmation and after signing out, a session that ends with a private review open, and bad addresses.

### Bugs, worst first
**1. A reader can take a bookseller's name by adding an invisible character.**
- Input: a bookseller is called "June Park". At Your account, a reader changes their name to "June Park" followed by U+FFFC.
- Right answer: it's refused. NOTES.md says that no account can take a name that looks like another's, ignoring invisible characters. U+200B in the same place is refused.
- What it did: it saved the name. In Chromium, both people's reviews are signed "June Park", at the same width and with the same avatar. U+FFF9 and U+2800 (a blank) get through too. So does a name of only U+200E, which leaves a review with no visible name or link to its writer, though a name of only U+200B is refused as blank.

**2. Some styles of quote and dash make a second book, which is then offered to someone who rated the first.**
- Input: import these rows. Ann has rated three other books, and gives the first of these five stars.

      title,author,genre
      "The ""Genius""",Theodore Dreiser,Fiction
      The „Genius“,Theodore Dreiser,Fiction
      The «Genius»,Theodore Dreiser,Fiction
      The ‘Genius’,Theodore Dreiser,Fiction

- Right answer: one new book, and nothing by Dreiser for Ann. NOTES.md says that comparing titles ignores "the style of a quote or a dash", and a row for The “Genius” does mean the first book.
- What it did: four new books, with none flagged. Ann's "More by authors you loved" offers The „Genius“. Likewise, Catch-22 with U+FE58 (a small em dash) or U+2212 (a minus) previews as another book, though with an en dash it doesn't.

**3. An ISBN with some styles of hyphen is refused.**
- Input: 978－0－14－143958－7, with full-width hyphens (U+FF0D), for a new book or in a stock list.
- Right answer: it's 9780141439587. NOTES.md says "Hyphens and spaces of any style are ignored".
- What it did: it said that this "isn't an ISBN. Check its digits.", and the import skipped the row. Rows with a small hyphen (U+FE63), a soft hyphen (U+00AD) or a zero-width space were skipped too.

### For the owner to decide
I saw each of these. They follow the written rules, or need an unlikely shop, so I don't count them as bugs.
1. **Should a row be flagged if its ISBN is another book's, and its title is new?** Dune has 9780441172719, and a row gives that ISBN by mistake to Wolf Hall, as book 1 of Cromwell. Wolf Hall isn't added, and Dune becomes book 1 of Cromwell. The preview counts one book that gains something, and skips and flags nothing. If two new books in a file share an ISBN, the second is left out just as quietly.
2. **Should "More by authors you loved" offer another edition of the book that you rated?** A list with Emma and "Emma (Penguin Classics)", both by Jane Austen, makes two books and no flag. A reader who gives Emma five stars is then offered the Penguin edition, and not Persuasion. The two can't be merged, though a bookseller can withdraw one.
3. **Is the limit that each row is judged by itself still acceptable?** The Farthest Shore's row as book 3 was skipped, and its row with no series added it loose. Once one person had shared five stars for it, the new section offered it to a reader who loved another Le Guin, before A Wizard of Earthsea. The two readers weren't matches.
4. **Are near-miss names still acceptable?** As README.md says, "June Park." and "June Pаrk" with a Cyrillic "а" are both accepted beside June Park. The second would fool a reader as well as bug 1 does.
5. **Does the first screen have to cope with a match who loved much of a very long series?** If the reader has rated none of it, their screen takes 0.1 s for 500 books loved of 500, 2.7 s for 3,000 of 3,000, and 6 s for 1,000 of 20,000. At 6,000 of 20,000 it fails after 30 s with a 504. Eight matches who each loved 300 of 3,000 take 1.6 s.
6. **Is "Anonymous" an author?** Five stars for Beowulf offers Go Ask Alice.
7. **May a reader put back words that were taken down?** Saving the same review again puts it straight back on the board.

NOTES.md's open question is as it says: the card offered another author's first book of a series, though the loved author had an unread book outside it.

## 2027-01-09, of 446df7d
This looked where the review above didn't, and the code hasn't changed since. I found two more bugs. One needs a very large catalog, and the other only garbles what's shown. I found no leak of a private rating, no lost data, and no recommendation that breaks a rule.

### What I tried
All of it was on the built server, by HTTP or in Chromium.
- Shops saved by three earlier releases (cc09edf, 5ab1e2f and 1cf74a2), which were killed and then opened by this one. They had private ratings, marks, a disabled account, a waiting invitation, and such look-alikes as each let in. Nothing was lost.
- Joining by a mailed code, invitations and resets: wrong, reused and borrowed codes, four people racing for one name, odd addresses, a bookseller meddling with an admin's invitation, and a reader's address as ADMIN_EMAIL.
- A mail relay on this machine that refused, put off or hung on some mail, with a kill meanwhile. The good mail still came.
- 1,500 random ratings by fourteen readers. After each, one reader's recommendations matched a model that I wrote, in order. 1,109 of those had more than twenty books to choose from, and 672 had more than eight matches.
- Disabling a reader in the middle of their saves, a second server on one folder, a folder reached through a link, and a journal cut short, which stops the start and says why.
- Signing out with other tabs open, a demotion with the Desk open, a private review typed offline while another device shared that rating, slow double clicks on rows that vanish, and ISBNs that were pasted or never ended with Enter.
- Searches with curly quotes, accents and variant letters, control characters in a book's details, and odd text in reviews and names.

I didn't try backups, since `stet deploy docker` needs a tool that this machine lacks, or a relay with TLS or a login.

### Bugs, worst first
**1. Imports that are each allowed can together break Books for every reader.**
- Input: import five lists of 20,000 different books, each book with an ISBN and a blurb of 1,000 letters, titled like "The Remarkable Novel of a Year 4-19999". Then open Books.
- Right answer: the first 24 books, or else an import that's refused, saying why. Each list is within the limits, and nothing limits the catalog.
- What it did: all five were previewed and saved with no warning. The catalog's first page then failed with a 507, for needing over 256 MB, as did the Desk's choice of a series' next book. After four lists it had taken 0.1 s.
- With shorter titles, it failed at 110,000 books, or at 270,000 with blurbs of 300 letters. In Chromium, Books and a newcomer's "Find books you've read" show only "Something went wrong.", with no search box, and a restart doesn't help. An import can't be undone, though withdrawing 20,000 books one by one brought the page back.

**2. A reader's name can turn other people's recommendations backward.**
- Input: Bo is Ann's 75% match, and has shared five stars for Dune. She gave Ada five stars, and he gave it four. He changes his name to "Bo" followed by U+202E, an invisible character that reverses text. Ann opens For you.
- Right answer: "Bo, your 75% match, loved it ★★★★★" and "(you 5★, Bo 4★)", or else the name is refused. SPEC.md has each choice explained, and one reader shouldn't be able to spoil that for another.
- What it did: it saved the name, and Chromium drew Ann's card as "Bo★★★★★ ti devol ,hctam %57 ruoy ," and "(you 5★, Bo(★4". His name looks ordinary by itself, and a bookseller can't change it. An ordinary Hebrew name, שרה לוי, does a little of the same: the 4 is drawn before the name, and its ★ after.

### For the owner to decide
I saw each of these. They follow the written rules, or need unlikely input, so I don't count them as bugs.
1. **Should an import bring back a title that a bookseller has corrected?** The till has "Persuasian" with no ISBN. June imports it and corrects it to Persuasion, and Ann gives it five stars. The same file then adds "Persuasian" again, unflagged, and "More by authors you loved" offers it to Ann.
2. **Should a preview name the columns that it ignores?** With the header `Title,Author,Genre,ISBN-13,Series Name,Series Number`, Wolf Hall and Bring Up the Bodies are added in no series, and no row is skipped or flagged. The only hint is that there are 0 new series, and nothing then keeps the sequel from being offered first.
3. **Should a book be recommended if nearly all my matches disliked it?** One of Ann's eight equal matches gave Dune four stars, and seven gave it one. It was her only recommendation, naming only the one, and it took the place of the staff picks.
4. **May a review still bury the board without line breaks?** "a", 598 em spaces (U+2003) and "b" makes its row 1,135 pixels tall and nearly blank, where 600 characters of words take 676. A letter with 598 stacked accents draws a streak up through the page's heading.
5. **Should a search ignore a comma?** "Atwood, Margaret" finds nothing by Margaret Atwood, and the page suggests asking a bookseller to add the book.
6. **Do two unlikely refusals matter?** A series of 20,000 books can't be deleted ("the request is too large"), though one of 3,000 can. A row whose title is 150 of U+FDFA, and whose author is 100, previews as a new book, but confirming then refuses the whole file for "an index key", without naming the row.
