# Reviews

## 2027-01-08, of 595179c

I drove the built page in Chromium, and read its downloads.

**Tried, with nothing wrong.** Skip zeros with ten spellings of zero and near zero, second lines, Fill down, renaming, splitting, joining, guessing again, Undo, a reload and next month's report. Deleting a recipe and getting it back, and importing one that's cut short, has crossed edges or is already there. A report pasted twice. 20,000 damaged reports with random marks and edges gave no panic in the rules. On 58,000 lines, no step took over 1.5 s. I saw no proved rule broken.

### Bugs, worst first

In each, Checks lists no problem and Download doesn't ask. In 1 to 3 the margin shows the wrong role, but the line isn't unrecognized, so she's never led to it.

**1. A heading that shares two words with the banner is dropped, and its items go to the warehouse above.** Mark line 1 as a page header, 2 as a heading and 3 as a detail.

    ACME SUPPLY CO
    RIVER ROAD DEPOT
    A-100    HEX BOLT              10      25.00
    ACME SUPPLY NORTH
    A-200    WING NUT               4       8.00

- Right: A-200 is under `ACME SUPPLY NORTH`, or line 4 is unrecognized. It has just the shape of the marked heading, and README.md says that a line has to share its example's words to stay out of the table.
- Seen: line 4 is a page header, and the CSV has `RIVER ROAD DEPOT,A-200,WING NUT,4,8.00`. The same happens when line 4 first appears next month, under a saved recipe.

**2. A wrap that shares some words with a note, a footer or a total is dropped from its row.** Mark line 1 as a detail, 2 as a wrap and 5 as a note.

    A-100    HEX BOLT              10      25.00
             ZINC PLATED
    A-200    WING NUT               4       8.00
             DO NOT FREEZE
             DO NOT REORDER

- Right: A-200 is `WING NUT DO NOT FREEZE`, or line 4 is unrecognized. SPEC.md says that no line silently vanishes, and README.md's limit is only for wraps that are just like a page number or a heading.
- Seen: line 4 is a note, A-200 is `WING NUT`, and Checks says "Every line is accounted for". A saved recipe does the same next month.
- So is `END OF REEL` lost, if line 5 is the footer `END OF REPORT`. And so is `TOTAL LENGTH 40`, if line 5 is the total `TOTAL ITEMS 2`, with only the remark that total lines aren't fully checked.

**3. In a report with no item codes, the total becomes a row and doubles the sums.** Mark line 1 as a detail.

    HEX BOLT      10      25.00
    WING NUT       4       8.00
    TOTAL         14      33.00

- Right: line 3 is unrecognized, as such a line is among items with codes like `A-100`, and the sums are 14 and 33.00.
- Seen: nothing is left to mark, the CSV has the row `TOTAL,14,33.00`, and the sums are 28 and 66.00. It also happens with codes of letters alone, such as `HB` and `WN`, and the line `TOTAL    WAREHOUSE 01` with its figures.

**4. Item codes that a spreadsheet reads as dates get no `'`.** Read details whose codes, in a Text column, are `MAR12`, `DEC-01` and `007`, and download or copy them.

- Right: all three get a `'`. README.md promises one for "text that a spreadsheet would run or change".
- Seen: only `007` does, in both the CSV and Copy. I had no spreadsheet, but `stet doc csv.Writer.for_people` says that `MAR12` is then read as a date.

### For the owner to decide

I saw each of these give a wrong or unwanted table, with no problem listed. They may be deliberate.

README.md's Limits name these.

- With only the manager kept, two warehouses with one manager count as one, and the first's class is carried into the second.
- The wrap `500` is dropped as a page number. The wrap `STORE 2 DAYS` becomes the heading of the rows below.
- A second line that has only a vendor joins the description. A third line's fields join the second line's cells.
- A description that wraps beside the next lot is split between the lots. Skip zeros makes that worse: if the first lot is zero, the first half is nowhere in the table.
- With `DR` and `CR` in one column, 25.00 DR and 8.00 CR sum to 33.00.
- A pasted overprint gives the row twice. An overprint by backspaces gives a further column.
- A total whose value is `#####` isn't remarked on, and Checks says "The rows add up to 1 of 1 printed total".

Its Limits don't name these.

- **A newer recipe loses a tie.** She saves "Stock", ticks Skip zeros and saves as "No zeros". The page says "It will be used when you open a report like this one", but a new tab uses "Stock", and the zeros are back. README.md gives that rule for ties.
- **Item numbers can lose a leading zero.** `987` and `1204` are guessed to be a Number column. Under that saved recipe, `0412` and `412` both come out as `412`.
- **A heading with no row under it is in no row and on no list.** If `WAREHOUSE: 01 MAIN` and the `MANAGER:` line below it are both marked as headings, the table has no warehouse.
- **A heading's first word may stay left out when it changes.** Under a recipe saved from `AISLE 1 NORTH`, she marks `ANNEX 1 NORTH` as a heading, and both give `1 NORTH`.
- **A line that she hasn't marked can pass for data.** `CONTINUED ON NEXT PAGE` becomes the warehouse if headings have no label and start where it does. `END OF REPORT` joins the last description if it starts where wraps do.
- **Spaces between thousands part a figure.** `1 225.00` is guessed into two columns, and the edge isn't flagged.
- **A report that's cut short isn't noticed.** Cut inside its last figure, `812.00` reads as 81. Nothing says that the recipe's total never came.

One slow case takes two wrong marks, so I don't count it. If a title is marked as a detail and the items as wraps, one row has every line. That froze the page for 2 s at 4,000 lines and 10 s at 8,000.

## 2027-01-08, of 761616d

A second review of the same code, in Chromium, of what the first didn't try. Its bugs are still open, and aren't repeated here.

**Tried, with nothing wrong.** The keys straight after pasting, behind dialogs and in fields. Dragging and adding edges on a wide report that's scrolled. Sorting, changing a column's kind and back, and leaving out every column. Two levels of heading, and headings that say TOTAL or PAGE. Files that are empty, are UTF-16, or have a byte-order mark, a Ctrl-Z or LF CR. Saving when storage is full. I saw no panic and no proved rule broken. On 138,000 lines with 20 saved recipes, the slowest step was opening Recipes, at 12 s.

### Bugs, worst first

In each, Checks lists no problem and Download doesn't ask.

**1. BROUGHT FORWARD becomes a row, and Checks says that the inflated table adds up.** Mark line 1 as a page header, 2 as a detail, and 4 and 8 as totals.

    STOCK LIST                            PAGE 1
    A-100    HEX BOLT              10      25.00
    A-200    WING NUT               4       8.00
             CARRIED FORWARD       14      33.00
    STOCK LIST                            PAGE 2
             BROUGHT FORWARD       14      33.00
    A-300    WASHER                 1       1.00
             GRAND TOTAL           15      34.00

- Right: line 6 is a total or is unrecognized, since it has just the shape of the marked line 4. The sums are 15 and 34.00. Failing that, the grand total shouldn't be said to agree.
- Seen: the CSV has the row `,BROUGHT FORWARD,14,33.00`, and the sums are 29 and 67.00. The grand total has a tick, and Checks says "The rows add up to 4 of 4 printed totals". Unlike the first review's bug 3, this report has item codes, and its total is marked.

**2. An item with blank figures becomes the heading of the items below it.** Mark line 1 as a heading and 2 as a detail.

    HARDWARE STORE
    A-100    HEX BOLT              10      25.00
    A-200    WASHER
    A-300    RIVET                  1       1.00

- Right: line 3 is a row or is unrecognized, and A-300 is under `HARDWARE STORE`. Both its fields line up with the marked detail's, and it is unrecognized if the heading is `MAIN WAREHOUSE`.
- Seen: A-200 has no row, and the CSV has `A-200 WASHER,A-300,RIVET,1,1.00`. The same happens with the heading `01 MAIN WAREHOUSE` and the codes `1001` to `1003`.

**3. Under a saved recipe, a description's hyphen makes the quantity negative.** Mark line 1 of this as a detail, and save the recipe.

    A-100    HEX BOLT              10      25.00
    A-200    WING NUT               4       8.00

Then open next month's, which has longer descriptions.

    A-100    HEX BOLT              10      25.00
    A-300    CHAIN 8 MM, HOT-       6       9.00
    A-400    HEX BOLT M10 X 40              9.00

- Right: A-300's quantity is 6 and A-400 has none, or the edge is flagged. README.md says that the dash in `BOLT - 12` is no sign, and its Limits only warn of a credit that stays positive or a dash after a figure.
- Seen: A-300 is `CHAIN 8 MM, HOT` with -6, and A-400 is `HEX BOLT M10 X` with 40. The quantities sum to 44, and not 16.

**4. Under a saved recipe, a centered heading loses its number, and two warehouses become one.** Mark line 1 of this as a heading and 2 as a detail, and save the recipe.

                 WAREHOUSE: 01 MAIN
    A-100    HEX BOLT              10      25.00

Then open next month's.

              WAREHOUSE: 02 RIVER ROAD
    A-100    HEX BOLT              10      25.00
              WAREHOUSE: 03 RIVER ROAD
    A-200    WING NUT               4       8.00

- Right: the rows are under `02 RIVER ROAD` and `03 RIVER ROAD`, or a problem is listed. She left nothing out herself, and the guess left out only the label.
- Seen: both rows are under `RIVER ROAD`, and neither number is in the table.

**5. A search doesn't find a number as the report prints it.** Mark line 1 as a detail, and search for `1204` or `1250`.

     987     HEX BOLT              10      25.00
    1204     WING NUT            1250       8.00

- Right: it finds WING NUT, since the report and the CSV both have `1204` and `1250`.
- Seen: "No results", as if item 1204 weren't in the report. The table shows it as `1,204`, and a search for that finds it.

### For the owner to decide

I saw each of these give a wrong or unwanted table, with no problem listed. README.md's Limits don't name them.

- **A total may agree with the wrong rows,** by README.md's rule of five groups. A grand total gets a tick if it equals the last warehouse alone, or is zero and comes straight after another total.
- **A recipe ignores changed titles.** If ON HAND and ON ORDER change places next month, each gets the other's name.
- **An open tab keeps an old version of a recipe.** She ticks Skip zeros in one tab and saves over "Stock". Another tab that was using "Stock" reads its next report with the zeros in, and says "Read with the recipe “Stock”". Saving there removes the tick for good.
- **An item with blank figures can join the item above,** once a wrap or a second line that has a code and a text is marked. As a wrap, it gave one row with the code `A-200 A-300`.
- **A wrap in most of the columns becomes a row.** With columns for the item, description, vendor, bin and quantity, that happens to a line that continues the middle three.
- **A "continued" heading that begins like the last one is taken for it.** Items under `CLASS: PAINT, CONTINUED` go to `PAINT THINNERS`, if that came before. And `CLASS: DIS-CONTINUED` becomes `DIS`.
- **Some printer controls aren't read.** With a mainframe's control character in the first position, `0A-100` is an item's code and a `+` overprint is a second row. A vertical tab doesn't end a line, so two items share a row.
