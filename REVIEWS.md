# Reviews

## 2027-01-08, of 404fa10

No bug was found.

### For the owner to decide

README.md names or allows each of these, and each was seen in Chromium. Capital letters are chapters.

1. **An even first page number passes a picture on an odd page and the next.** One white bundle of 8, numbered from 2, holds A, of 8 pages, with a picture on its pages 2–3. It's stamped "Passed", with the picture on pages 3 and 4. If the printer always puts even numbers on the right, those are back to back. Nothing warns of an even number.
2. **A hint can change a pinned chapter's rank, and ignores the reach.** Bundles: white 20, color 4. A to F have 4 pages each, A's first is in color, B is pinned, and the reach is 1. The hint says "If it went after F, everything could be fixed." Its button takes A from first to sixth, and the pinned B from second to first. It says nothing of B. A swap plan may do neither.
3. **A proposal that's cut short can be far from the best.** Of 120 weeklies with 16 to 24 ads, 21 missed the best answer, all of them with 20 ads or more. One with 20 left five problems where four moves leave two. One with 24 moved 17 ads where four do as well. The page said each time that a better one may exist.
4. **A chapter that's changed to a feature loses its author, with no warning.** In the sample, change Thunder Ronin's kind to Feature, and save. The form hides the field, and Aoi Kurosawa is gone. Only a change to "Empty pages" warns. Undo is the way back.
5. **An edit can be lost with no warning, in a very short window.** Of two tabs that each added a bundle 0 or 5 ms apart, one lost it, five times in five. From 20 ms, neither did. A browser that was killed straight after an edit lost it twice in two, and from 0.3 s it didn't.
6. **A hint can miss a place one step away.** Bundles: white 8, color 4, white 8. A has 4 pages, the first in color, and B, C and D have 8, 5 and 3. There's no hint, though the issue passes with A after B. "Find chapter swaps" does find that.

Two smaller things. A first page number that's typed but not yet entered is dropped if the window narrows past 980 pixels, as when a tablet is turned. And the search for swaps took 11 seconds on 150 chapters, where README.md's slowest case took about five.

### What was tried

All of it was on the built page, in a real Chromium. No other browser was tried, and nor was the print dialog.

- **The rules,** against a model written for this review, on 1,200 small issues with pins, features, held pages, lineups that are too long, and first numbers from 1 to 999. Every number in the lineup, the plan and the contents agreed, and so did the marks, the stamp and the draft line. All 578 proposals and 273 swap plans were the best, and they and 221 hints did what they said.
- **Size.** The 120 weeklies, whose swaps took at most 3.5 seconds, and seven issues of 150 items. Those that fit opened in under two seconds.
- **The first page number,** with 20 entries, a Japanese input method, and an issue that the previous build had saved.
- **Files** that were cut short, doubled, nested or past a limit, and ones with a byte order mark, odd ids, or Japanese text. A downloaded issue came back whole after a new issue and a reload.
- **Saving,** with a second tab, a frozen one, Back, a full storage, a damaged issue and a killed browser. A tab that still ran the previous build said that it couldn't save, and so didn't drop the number.
- **Controls.** Double clicks, dragging by mouse and by key, Undo during a drag and in a form, previews, the reader, copying, a phone's width, and printing to PDF in dark mode.
