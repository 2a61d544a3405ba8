# Regulars Who Read Like You

A bookshop's review board. Regulars rate and review books, openly or privately. The app finds the readers whose stars are closest to theirs, recommends what those readers loved, and explains each choice with books that they've both rated. Below those, it offers more by the authors that the reader loved. Booksellers keep the catalog, the order of each series and the staff picks, which newcomers see first. They can import the till's stock list, with its ISBNs. NOTES.md has the rules, and any open question.

## Starting it
It's written in Stet. Its tests and `stet run --watch` need Node 22.15 or later, and the scripts in test/ and slow/ need Python 3.

    ADMIN_EMAIL=you@example.com ADMIN_PASSWORD=a-long-password stet run --watch

Open http://127.0.0.1:8081 and sign in with those. At the Desk, add books and series or import a stock list, and invite the other booksellers. Mark a staff pick on the book's own page. Readers join by themselves, with a code that's mailed to them, and `stet run` prints that mail. To have booksellers invite everyone, change share/joining.stet. Admins give roles, and can demote or disable each other.

    stet prove --thorough              # proves the claims
    stet test --thorough --scripts     # runs the tests, and opens the built server in Chromium
    stet accept                        # records the saved types, after they change

## What's proved
These hold of the server's replies and changes, for any call that doesn't panic or run out of time or memory. They assume that Stet's store and sign-in work as documented. Two gaps run through them:
- A book is one entry in the catalog, and its series is the one that's recorded. If you rate "Emma", you can still be offered "Emma (Penguin Classics)".
- Whether two names look alike is decided by a comparison that's only tested, and it misses some that do. The next section gives its limits.

Recommendations (src/promises.stet):
- **No book that you've rated is recommended to you,** even if you rated it privately. Nor is one that follows a book you haven't rated in its series, even a withdrawn one. Nor is one that's withdrawn itself, or one that you've turned down. That covers the staff picks and "More by authors you loved" too, and no book is offered twice on your first screen.
- **A later book is replaced, and not just dropped.** If one of your closest matches loved a book that you haven't rated, you're recommended it in their name, or else the first of its series that you haven't rated. It's only missing if that book is withdrawn or turned down, or you already have twenty, which is the most.†
- **Each recommendation from your matches has a true reason.** One of your closest matches has shared four or five stars for that book or a sequel. The evidence is three different books that you both rated, with the stars that are shown.
- **Until you've rated three different books, you have no matches, and you get staff picks.** You also get them later, whenever no match has anything for you. Each is a bookseller's real pick with their note, or the book that replaces it. No pick that you haven't rated is missing, unless the book that it leads to is withdrawn or turned down.†
- **Each card in "More by authors you loved" has a true reason.** It names a book that you loved, with the four or five stars that you gave it. That book's author wrote the one that's offered, or else a sequel to it that the card names. Authors count as the same if their names look alike.
- **That section has up to six cards, and at most one for each author that you loved.** It has none until you've rated three books. After that, an author is only left out if the section is full, or if their books lead to nothing that you may be offered and that isn't on the screen already.†
- **Your first screen and the list of regulars are never refused,** once you're signed in.† How long they take isn't proved, and the first screen can time out if a match loved thousands of books in one series.

Matches (src/matching_rules.stet and src/regulars.stet):
- **Nobody is compared with you on fewer than three different books,** on any screen. Each percentage is the one that NOTES.md defines, over all the books that you've rated and they've shared.
- **Your closest matches are the best eight at 65% or more, in order.** Each has the true count of books in common, and just the books that you both love as shared favorites. Matches are chosen from the shop's list of names, and it's only tested that every account is on that list.

Privacy (src/privacy.stet and src/ratings.stet):
- **Someone else's private ratings and reading list make no difference** to your recommendations, your matches, the catalog, a book's page, the board, a regular's page or your shelf, or to a bookseller's lists of books and series. That covers those queries' refusals too. The same goes for an import's preview, though the route that sends it is only tested.
- **Making a shared rating private takes it out of all that others can read,** just as removing it would. Saving or removing a private rating of a book that you hadn't shared, or marking a book, changes nothing that they can read.
- **A rating is saved as you asked,** if its book is in the catalog and your form is up to date, and no other rating or mark changes.† The form is given your rating as it's saved, private or shared, and removing it from a screen that's up to date is never refused.
- **Setting or clearing "Want to read" or "Not for me" changes only that mark,** and never a rating.

The catalog (src/stock.stet):
- **Any book can be withdrawn or brought back,** and every book keeps its place in its series.
- **Setting a book's ISBNs gives it just those, and leaves other books theirs.** It's refused just when one is another book's. Reading what was typed in the book's form, and passing it on to be set, are only tested.

Imports (src/imports.stet and src/import_rows.stet):
- **An import only adds.** Every book, series, place and ISBN that was there is unchanged, and so are all the staff picks, names, ratings and reading lists.
- **A row never gives a place in a series to a book with both another title and another author,** whatever its ISBN.
- **A row that's skipped for clashing with the catalog changes nothing.** A row that adds a book saves it as it was read, at the row's number in a series if it has one.† Reading the file, that every row is tried, which rows are skipped, and the rest of which book or series a row means are only tested.

Each row is judged by itself, **and that's a limit.** If a sequel's hardback is skipped for its number, and its paperback's row names no series, the paperback adds the book outside the series. It can then be recommended before the earlier books, until a bookseller puts it in its place.

A mistaken ISBN is only noticed if its book has another title and another author, or the row's own book is in the catalog already. **That's a limit too.** If Persuasion's row has Emma's ISBN, and both are by Jane Austen, the row means Emma. Persuasion isn't added, Emma gets any place that the row gives, and nothing is skipped or flagged. The same goes for two authors' books with one title.

Disabled accounts (src/disabled_accounts.stet):
- **Setting someone's ratings aside takes all their shared ones out of what others can read,** and changes nothing else there. Bringing them back restores each one exactly. That disabling and enabling do those is only tested.

Every change, by any route (src/state.stet):
- **Only you change your ratings and your reading list,** except that a bookseller may take down a shared review's words, and that a shared rating may be set aside or brought back, unchanged. Only booksellers change the catalog, a series or a pick, and no book is ever deleted.
- **No account is given a name that looks like another's on the list of names,** as far as the comparison can tell. A name is only refused as taken if it looks like one of those.
- **No change takes the catalog past 100,000 books,** counting withdrawn ones, or adds to one that has more already. An import is only refused for room if it would do that.
- **No change hands one book's ISBN to another.** It has to be removed first, and it can never have two books. That its ten-character and thirteen-digit forms are read as the same ISBN is only tested.
- **The saved rows stay in agreement.** A rating is never both private and shared, and a shared one's book is in the catalog. A staff pick is never withdrawn, a series' books are in the catalog, a book's series exists, and no two books have the same place in one.

† These rest on the saved rows being in agreement, as in the rule just above. That's proved of a new shop and of every change that this build makes, and not of rows that another build saved.

## What's checked on every change
No book is given a title and author that look like another's, and no series a name. No account, book or series is given a name, a title or an author with nothing visible in it. A withdrawn book isn't added to a series. A rating is only set aside if its owner is disabled, and none is shared or brought back unless they're enabled. One that's brought back has its book in the catalog, and isn't private too. The rules under "Every change" are also checked as the server runs, and a change that would break one isn't saved.

An ISBN's book is in the catalog. An import is one change, and is checked against its preview each time: it's only saved if a hash of what it added, skipped and flagged matches the preview's. That the hash covers all of that, and that the preview's counts and flags are right, is only tested.

What looks alike is only tested, and is the same for people's names as for titles. It ignores case, repeated spaces, control characters and others that draw nothing, the style of a quotation mark or an apostrophe, single or double, the style of a dash, a hyphen or a minus sign, and variant forms such as "ﬁ" or full-width letters. A blank, such as Braille's or a Hangul filler, counts as a space. **That's its limit.** An accent, other punctuation, a prime or a backtick for a quote, two hyphens for a dash, a missing space, or a similar letter such as "l" for "I" or a Cyrillic "а" makes a different name. So does a character that only some fonts leave empty, such as an unassigned or a private one, and a name of only that counts as visible. So "June Park.", or even a name that's drawn exactly like hers, can still join beside June Park, and only the Desk's email addresses show who is who.

## What's only tested
- The order of the recommendations, and so which twenty you get if there are more. Likewise that a match counts once for a series, the order of the staff picks, and which note is shown if several picks lead to one book. These are compared with a plain model in generated shops of up to sixty books, and with examples worked by hand.
- The order of "More by authors you loved", and so which six authors you get, which of an author's books is offered, and which of your ratings is its reason. These are compared with the same model, which also checks that the books above the section are as they were.
- Which three books are given as evidence. The proofs know a book by its id, so the titles and authors beside those are only tested too, apart from the title in an author's reason.
- That a series gets the order that a bookseller asked for, a rating's date, how the reading list is shown, a book's average, searching, and the order of the board.
- What each row of a stock list does, and that importing a file again changes nothing. Generated files are compared with a plain model, and each is imported twice. Also that an import is saved whole or not at all through a crash, and once if it's sent twice.
- That the server previews and saves the largest file within ten seconds each, and then answers the Desk's lists, a search and a first screen within two. So it does for a reader with a thousand ratings, or whose authors wrote a series of 20,000 books. The page's own time at that size was only measured by hand.
- That with 100,000 books and long blurbs, the server answers Books in each order, a search, the Desk's lists, the choice of a series' next book and a first screen within two seconds, also after a restart. slow/fill_with_largest_books.py opens those with the longest titles, authors and series too, and allows the Desk's lists ten. The Desk's table gets every book, and took 0.6 seconds to show in Chromium, by hand.
- That no name, title or review reorders the words around it. Each screen, dialog, toast and refusal that quotes one is read in a shop that's full of Hebrew, Arabic and direction controls. That checks the text against Unicode's rules, and the order in which it's really drawn was mostly checked by hand.
- That nobody can tell what a disabled account had rated. A scene is played with its ratings and without them, and the replies are compared on every route. Also that a start sets aside the ratings of those who are disabled already, and that 30,000 long reviews can be moved at once.
- That a reader's change writes only a few rows, however much they've saved, and that a start moves the first release's notebooks whole.
- That a visitor gets nothing, that only booksellers see email addresses, and who may invite, disable or give roles.
- That no refusal of a change, and no other reply, gives away a private rating, to a reader, an admin or a visitor. Scenes are played with the secret and without it, and the replies are compared on every route. A page that's open is sent nothing when someone else saves in private.
- All that the page shows, including how a review's line breaks are folded, and what happens with two people at once, an old screen, a lost reply or a crash. The server sends a sequel's review, and it's the page that leaves it out.

Private means private from other accounts. Whoever runs the server can read its files, and nothing hides how long a reply takes, which may hint that something was being saved.

## Finding your way
- src/shop.stet is what every reader may see, and src/notebook.stet is what each keeps private. src/access.stet is the only way into a notebook, and src/state.stet has the rules for every change. src/disabled_accounts.stet keeps a disabled account's ratings out of the shop. src/old_notebooks.stet converts the first release's data at a start.
- A recommendation passes through src/taste, matching, next_read, suggestions and for_you.stet, in that order. src/loved_authors.stet finds the ones by author. share/taste_limits.stet has the numbers. The claims and src/plain_model.tests keep their own copies of those, so that a slip is noticed.
- An import passes through src/stock_list, import_rows, import_preview and imports.stet, in that order. src/plain_import.tests is its model, and share/import_limits.stet has its limits.
- src/look_alike.stet says which names look alike, and what's invisible. share/direction.stet keeps typed text from reordering its neighbors, and site/catalogs/en.json rewords one of Stet's own notes for the same reason.
- site/src/ is the page. src/tour.tests fills a shop for screenshots.

The page uses Stet's look, data tables, sortable lists, dialogs, toasts, tabs, menus, tooltips, combobox, and the uploads' button and drop zone. It leaves three that might have fit. The uploads' queue is for files that are saved as they arrive, and a stock list is previewed, one at a time. The wall of covers takes only the data table's pagination, since it has no columns and the server does the searching. So do the Desk's series, which are cards with their own forms. The Desk's sections are links and not tabs, since each is a screen with its own address.

## Putting it online
Stet's pages are experimental, and `stet doc KNOWN.pages` lists their known bugs.

For a hosting service, run `stet release --verify --target x86_64-linux-gnu` and then `stet deploy docker`, which adds a Dockerfile and out/backup. Ship everything in out/, and give it these settings. `stet doc DEPLOY BACKUPS` has the rest.
- HOST=0.0.0.0 serves other machines, and PORT is 8080 by default. HOSTS lists the names that people call it by, separated by commas, such as notes.example.com or a router's nas.lan or nas.fritz.box. The server refuses any other, apart from an address or a local name such as localhost.
- STET_BEHIND_PROXY=https says that a proxy in front of it handles TLS. With no proxy, as on a local network, set it to `none`. Passwords and cookies then travel unencrypted.
- To import a full stock list, a proxy has to let a request of 26 MB through. The server takes about 200 MB for a typical one, and up to 750 MB for the worst that was tried. Other saves wait while it's saved, which is usually under a second.
- A full catalog is held in memory. That's about 350 MB with long blurbs, and over 1.4 GB for the worst that was tried. Opening the Desk on that may take up to 1 GB more.
- DATA is the folder that it saves in, which has to be on a disk that lasts. After the first start, set DATA_THERE=1, so that it won't start empty if that disk is missing. Back it up with `out/backup --from FOLDER --to NEW_FOLDER`, and never with cp. Do that before you replace a release that saved each notebook as one row, that went on showing a disabled account's ratings, or that had no ISBNs, since it may not be able to read the data afterward.
- ADMIN_EMAIL and ADMIN_PASSWORD add an admin. Use an address that's yours, since its mail can reset the password. If no admin can sign in, a new address adds another, called "Admin 2" and so on.
- SMTP is the mail relay's HOST:PORT, and SMTP_LOGIN is user:password@HOST if it needs a login. MAIL_FROM is the sender's address, and SITE_URL is where a mail's links lead.
