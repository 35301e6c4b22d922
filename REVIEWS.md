# Reviews

## 2027-01-08, of 595179c

I drove the built page in Chromium, and read its downloads.

**Tried, with nothing wrong.** Skip zeros with ten spellings of zero and near zero, second lines, Fill down, renaming, splitting, joining, guessing again, Undo, a reload and next month's report. Deleting a recipe and getting it back, and importing one that's cut short, has crossed edges or is already there. A report pasted twice. 20,000 damaged reports with random marks and edges gave no panic in the rules. On 58,000 lines, no step took over 1.5 s. I saw no proved rule broken.

### Bugs, worst first

In each, Checks lists no problem and Download doesn't ask. In 1 to 3 the margin shows the wrong role, but the line isn't unrecognized, so she's never led to it.

**1. A heading that shares two words with the banner is dropped, and its items go to the warehouse above.** Mark line 1 as a page header, 2 as a heading and 3 as a detail.

    ACME SUPPLY CO
    RIVER ROAD DEPOT
    A-100    HEX BOLT              10      25.00
    ACME SUPPLY NORTH
    A-200    WING NUT               4       8.00

- Right: A-200 is under `ACME SUPPLY NORTH`, or line 4 is unrecognized. It has just the shape of the marked heading, and README.md says that a line has to share its example's words to stay out of the table.
- Seen: line 4 is a page header, and the CSV has `RIVER ROAD DEPOT,A-200,WING NUT,4,8.00`. The same happens when line 4 first appears next month, under a saved recipe.

**2. A wrap that shares some words with a note, a footer or a total is dropped from its row.** Mark line 1 as a detail, 2 as a wrap and 5 as a note.

    A-100    HEX BOLT              10      25.00
             ZINC PLATED
    A-200    WING NUT               4       8.00
             DO NOT FREEZE
             DO NOT REORDER

- Right: A-200 is `WING NUT DO NOT FREEZE`, or line 4 is unrecognized. SPEC.md says that no line silently vanishes, and README.md's limit is only for wraps that are just like a page number or a heading.
- Seen: line 4 is a note, A-200 is `WING NUT`, and Checks says "Every line is accounted for". A saved recipe does the same next month.
- So is `END OF REEL` lost, if line 5 is the footer `END OF REPORT`. And so is `TOTAL LENGTH 40`, if line 5 is the total `TOTAL ITEMS 2`, with only the remark that total lines aren't fully checked.

**3. In a report with no item codes, the total becomes a row and doubles the sums.** Mark line 1 as a detail.

    HEX BOLT      10      25.00
    WING NUT       4       8.00
    TOTAL         14      33.00

- Right: line 3 is unrecognized, as such a line is among items with codes like `A-100`, and the sums are 14 and 33.00.
- Seen: nothing is left to mark, the CSV has the row `TOTAL,14,33.00`, and the sums are 28 and 66.00. It also happens with codes of letters alone, such as `HB` and `WN`, and the line `TOTAL    WAREHOUSE 01` with its figures.

**4. Item codes that a spreadsheet reads as dates get no `'`.** Read details whose codes, in a Text column, are `MAR12`, `DEC-01` and `007`, and download or copy them.

- Right: all three get a `'`. README.md promises one for "text that a spreadsheet would run or change".
- Seen: only `007` does, in both the CSV and Copy. I had no spreadsheet, but `stet doc csv.Writer.for_people` says that `MAR12` is then read as a date.

### For the owner to decide

I saw each of these give a wrong or unwanted table, with no problem listed. They may be deliberate.

README.md's Limits name these.

- With only the manager kept, two warehouses with one manager count as one, and the first's class is carried into the second.
- The wrap `500` is dropped as a page number. The wrap `STORE 2 DAYS` becomes the heading of the rows below.
- A second line that has only a vendor joins the description. A third line's fields join the second line's cells.
- A description that wraps beside the next lot is split between the lots. Skip zeros makes that worse: if the first lot is zero, the first half is nowhere in the table.
- With `DR` and `CR` in one column, 25.00 DR and 8.00 CR sum to 33.00.
- A pasted overprint gives the row twice. An overprint by backspaces gives a further column.
- A total whose value is `#####` isn't remarked on, and Checks says "The rows add up to 1 of 1 printed total".

Its Limits don't name these.

- **A newer recipe loses a tie.** She saves "Stock", ticks Skip zeros and saves as "No zeros". The page says "It will be used when you open a report like this one", but a new tab uses "Stock", and the zeros are back. README.md gives that rule for ties.
- **Item numbers can lose a leading zero.** `987` and `1204` are guessed to be a Number column. Under that saved recipe, `0412` and `412` both come out as `412`.
- **A heading with no row under it is in no row and on no list.** If `WAREHOUSE: 01 MAIN` and the `MANAGER:` line below it are both marked as headings, the table has no warehouse.
- **A heading's first word may stay left out when it changes.** Under a recipe saved from `AISLE 1 NORTH`, she marks `ANNEX 1 NORTH` as a heading, and both give `1 NORTH`.
- **A line that she hasn't marked can pass for data.** `CONTINUED ON NEXT PAGE` becomes the warehouse if headings have no label and start where it does. `END OF REPORT` joins the last description if it starts where wraps do.
- **Spaces between thousands part a figure.** `1 225.00` is guessed into two columns, and the edge isn't flagged.
- **A report that's cut short isn't noticed.** Cut inside its last figure, `812.00` reads as 81. Nothing says that the recipe's total never came.

One slow case takes two wrong marks, so I don't count it. If a title is marked as a detail and the items as wraps, one row has every line. That froze the page for 2 s at 4,000 lines and 10 s at 8,000.
