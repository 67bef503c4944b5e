# Reviews

## 2027-01-08, of 404fa10

No bug was found.

### For the owner to decide

README.md names or allows each of these, and each was seen in Chromium. Capital letters are chapters.

1. **An even first page number passes a picture on an odd page and the next.** One white bundle of 8, numbered from 2, holds A, of 8 pages, with a picture on its pages 2–3. It's stamped "Passed", with the picture on pages 3 and 4. If the printer always puts even numbers on the right, those are back to back. Nothing warns of an even number.
2. **A hint can change a pinned chapter's rank, and ignores the reach.** Bundles: white 20, color 4. A to F have 4 pages each, A's first is in color, B is pinned, and the reach is 1. The hint says "If it went after F, everything could be fixed." Its button takes A from first to sixth, and the pinned B from second to first. It says nothing of B. A swap plan may do neither.
3. **A proposal that's cut short can be far from the best.** Of 120 weeklies with 16 to 24 ads, 21 missed the best answer, all of them with 20 ads or more. One with 20 left five problems where four moves leave two. One with 24 moved 17 ads where four do as well. The page said each time that a better one may exist.
4. **A chapter that's changed to a feature loses its author, with no warning.** In the sample, change Thunder Ronin's kind to Feature, and save. The form hides the field, and Aoi Kurosawa is gone. Only a change to "Empty pages" warns. Undo is the way back.
5. **An edit can be lost with no warning, in a very short window.** Of two tabs that each added a bundle 0 or 5 ms apart, one lost it, five times in five. From 20 ms, neither did. A browser that was killed straight after an edit lost it twice in two, and from 0.3 s it didn't.
6. **A hint can miss a place one step away.** Bundles: white 8, color 4, white 8. A has 4 pages, the first in color, and B, C and D have 8, 5 and 3. There's no hint, though the issue passes with A after B. "Find chapter swaps" does find that.

Two smaller things. A first page number that's typed but not yet entered is dropped if the window narrows past 980 pixels, as when a tablet is turned. And the search for swaps took 11 seconds on 150 chapters, where README.md's slowest case took about five.

### What was tried

All of it was on the built page, in a real Chromium. No other browser was tried, and nor was the print dialog.

- **The rules,** against a model written for this review, on 1,200 small issues with pins, features, held pages, lineups that are too long, and first numbers from 1 to 999. Every number in the lineup, the plan and the contents agreed, and so did the marks, the stamp and the draft line. All 578 proposals and 273 swap plans were the best, and they and 221 hints did what they said.
- **Size.** The 120 weeklies, whose swaps took at most 3.5 seconds, and seven issues of 150 items. Those that fit opened in under two seconds.
- **The first page number,** with 20 entries, a Japanese input method, and an issue that the previous build had saved.
- **Files** that were cut short, doubled, nested or past a limit, and ones with a byte order mark, odd ids, or Japanese text. A downloaded issue came back whole after a new issue and a reload.
- **Saving,** with a second tab, a frozen one, Back, a full storage, a damaged issue and a killed browser. A tab that still ran the previous build said that it couldn't save, and so didn't drop the number.
- **Controls.** Double clicks, dragging by mouse and by key, Undo during a drag and in a form, previews, the reader, copying, a phone's width, and printing to PDF in dark mode.

## 2027-01-08, a second review, of 1d1eeff

No bug was found. This review looked where the one above didn't, and that one's six points still stand.

### For the owner to decide

Each was seen in Chromium, and README.md allows it or doesn't say. Capital letters are chapters, except the ads P and X.

1. **A pinned ad can lose the first or last place.** Bundles: white 8, color 4. The lineup is A (4 pages), X (1, in color), B (3) and the pinned P (4), which closes the magazine on 9–12. The proposal moves X "From page 5 to 12, after P", and doesn't say that P has lost the last page. In another issue, it put an ad "at the front", ahead of a pinned one. README.md says that a pinned ad "keeps its place in the order", but that holds only among the items that aren't moved. So a pin can't hold a place that has been sold.
2. **A hint can move a feature, and a feature can't be pinned.** Bundles: white 8, color 4. The lineup is the feature Contents (1 page, in color), A (8) and B (3). The hint offers to move Contents from the first page to the last. Nothing can mark a feature as fixed, to get another hint.
3. **The search for swaps can miss the best plan even with few ads.** Of 121 weeklies with 20 chapters, 6 to 12 ads and a reach of 1 to 3, it was cut short in 11, and missed the best plan in 7. Each of those needed two swaps. The worst left eight problems where five were possible. The page said each time that a better plan may exist. README.md's figure is 1 of 55.
4. **Escape throws away a changed form, without asking.** Edit a chapter, type a new title, and press Escape. What was typed is gone, though a click outside doesn't close the form, and leaving the page asks first. Escape during Japanese input doesn't close it.

Three smaller things. An issue whose name is 80 Japanese characters, the most that the field takes, downloads no file on Linux, and the page says nothing. With 79 it does. The lineup cuts off marks that don't fit their row, so a pinned ad on the wrong paper can hide its "split", though Checks still lists it. And the search for swaps took up to 15 seconds on 150 items with 90 assorted ads.

### What was tried

All of it was on the released page, in a real Chromium. Touch and Japanese input were emulated. No other browser was tried, and nor was the print dialog.

- **Swap plans at full size,** against an exact search of every single and double swap, written for this review, on the 121 weeklies, which had pins, a feature and held pages. All the proposals were the best, and so was every answer on swaps that didn't say it was cut short.
- **Random use.** 6,250 clicks, taps, drags, keys, reloads and changes of width, in two tabs. After each, the lineup, Pages, Bundles, the count of problems and both copies of the contents were compared with the saved issue. They always agreed, and there was no error.
- **Moves that are interrupted,** by another view, another button, or turning a tablet with a finger down. None left a draft on show.
- **Printing** with a toast, a tooltip, a menu, the reader, a form or a question on the screen, and a list that takes three sheets.
- **Saving,** with storage blocked, with storage full while another tab saves, after a missed save, over plain HTTP, and through several kills in a row, some as the page opened.
- **Text and files.** Japanese input in the form, odd page counts, names with rare kanji, half a surrogate pair or a slash, files in Shift JIS and UTF-16, and opening one file twice. Long titles at 320 pixels, and the longest form on a phone that's on its side.
- **Time.** 24 weeklies with 20 assorted ads, whose swaps took at most 3.5 seconds, 6 monthlies, and 15 issues of 150 items. Those that fit opened in under three seconds, and one with 9,151 problems in seven. Four searches that were ended by an edit left no worker running.
