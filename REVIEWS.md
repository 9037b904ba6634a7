# Reviews

## 2027-01-08, at ca39984

One bug. The page was built and driven in Chromium. There was no R to run, so scripts were read as the page shows them.

### Bug: the script can't run a paired t test or a blocked ANOVA on the means of things

**Input.** Open "Leaves in trays". In question 4, choose "Each plant", and then open **R script**.

**Right answer.** The page advises a "Paired t test on the 8 plant means", matched by tray, and works that out from a filled-in table. README.md says that the script does what the plan says, and runs the method that the page names.

**What it did.** The script ends like this, apart from its comments:

    study <- aggregate(leaf_area ~ plant + temperature, data = study, FUN = mean)
    sets <- na.omit(with(study, tapply(leaf_area, list(tray, temperature), mean)))
    t.test(sets[, 1], sets[, 2], paired = TRUE)

`aggregate` returns only the columns in its formula. So the second line asks for `tray`, which is gone, and R has to stop there, whatever the data.

**It's worse for a blocked ANOVA,** where the script may be her only way to a result. Take the yield of 36 plants in 18 plots in 6 blocks, with varieties a, b and c applied to plots, and leave both of plot 1's yields empty. The page says "This result is left to the R script", and that script has no `block` by its last line:

    study <- aggregate(yield ~ plot + variety, data = study, FUN = mean)
    summary(aov(yield ~ block + variety, data = study))

It was the same for traits, for means of readings, and for counts or yes and no that are averaged. The scripts that match turns or weeks, and those that average nothing, had their columns.

### For the owner to decide

Each of these was seen, and none breaks a written rule.

- **Missing data don't reopen most grounds for referral.** Take yes or no for 48 mice in 12 cages, with the treatment applied to cages, and data from just four cages. She's still sent to the script for a logistic mixed model, which the page won't advise for under 10 cages. So she is with a 2 × 2 study that has no data in two combinations, McNemar's test with no complete pair, and a one-sample study with no data at all.
- **A notes column hides a decimal comma.** Under the header `pot,g,y,note`, the line `2,a,5,7` is accepted as 5 with no warning, where she meant 5.7.
- **Ditto marks hide lines in a table that's typed with commas.** With a lone `"` as the note of pots 2 and 4, pots 3 and 4 are counted as missing, and the test runs without them: p = 0.0715, and not 0.00360. With tabs, all six are read.
- **A list's hint doesn't allow for lots.** In "Uneven classes" it says to go by the drawing, "which sorts the classes by teaching". But if she types over the groups, the list has to go by her class numbers. And changing the groups' sizes to 2 and 4 moves class 3 to projects without asking, as README.md says.
- **Names that a spreadsheet merged get a misleading referral** if the group still fits. With 1.10 turned into 1.1, and half of each one's rows deleted, the page says that 1.10 has too few pots. It gives no p value.

### What was tried, and held

- 600 random tables for the five tests, with lots, ties, gaps, and shuffled rows and columns, against separate workings in exact fractions. Every p value, interval, count with data and refusal to test agreed.
- 710 random designs, each with its download filled in and loaded. None panicked, was refused or changed a sample size, and no referred one got a p value. A script was read for each method that came up.
- 18 pairs of odd group names, a table given twice, one with only a header, other encodings, numbers near a float's limits, a file chosen again after a change, and groups renamed after loading.
- Eight shapes of study at or near 50,000 rows, and a file with a million empty lines. Each loaded in under two seconds.
- Two deletions undone while a second tab opened another study, going back to a cached page after another tab's work, a damaged link, and widths from 320 to 1,400.

## 2027-01-08, at a91e879

A second review of the same code, so the bug above is still open. It found one more, in printing, and no wrong sample size, method or figure. The page was built with `stet release` and driven in Chromium. There was again no R.

### Bug: on paper, the blank table covers its own instructions

**Input.** Describe the time to an event for 200 patients, measured once, with placebo and drug. Print the page to a PDF with Chromium's default settings.

**Right answer.** The table's four instructions follow its last row, as they do on screen. The page has a layout for printing, and style.css calls a printout "a report to take to a supervisor or a statistician". The instructions are all that says how to fill the table in, as in "Under `event`, write 1 if the event came, and 0 if it hadn't yet".

**What it did.** The rows for patients 194 to 198 are printed over all four instructions, and only their bullets show. Look at the last page, since the covered words are still in the PDF's text.

The examples have it too. On Letter paper, "Leaves in trays" loses the instruction that she may change the groups. On A4, "Uneven classes" loses that and the one for `test_score`. With a table loaded for 6,000 pupils in 6 classes, the rows also cover "Your data", with its count of what's missing. Tables of 40 to 6,000 rows all covered something, on Letter or A4.

### For the owner to decide

Each of these was seen, and none breaks a written rule.

- **A study over time with no treatment gets a p value that can be much too small, with no warning.** The mass of 12 mice over 12 weeks gets a blocked ANOVA, which takes any two weeks to be equally alike. "Mice over time" is warned of that, and this study isn't. In 200 tables where each mouse drifted at random from week to week, with no trend, the page gave p < 0.05 for 33, where about 10 are due.
- **A large study's printout is slow, and partly empty.** With 12,000 rows it took nearly two minutes, and had 426 pages. The table stopped at row 10,017 with "[… +1983]", and the last 100 pages had its header and no rows.
- **"Why it matters" can teach the opposite of its lesson.** Take 3 litters of one pup in one group, and 9 litters of eight in the other, with the slider at 0%. Counting pups raises 11 false alarms in 200, and counting litters raises 54. README.md says that it uses a pooled test, but the page says only "a plain t test".
- **One referral's reason is untrue of nearly unnested studies.** For 61 children in 60 families, with each child's age, the page and the description say "With 61 children, a model would fit them perfectly". A line through 61 points wouldn't.
- **A save that can't be read is replaced without a word.** With the stored text cut short by hand, or one study marked as a newer version, the page opens "Leaves in trays" with no earlier studies, and the next edit saves over them. A copy stays under `notebook.unread`, which the page never mentions.
- **Column names lose their vowel signs in Hindi.** पौधे becomes `प_ध`, and तापमान becomes `त_पम_न`.

### What was tried, and held

- About 1,450 random edits with the questions' own controls, and 268 more with a table loaded. After each, the page matched a fresh one that was opened on the saved answers, and nothing panicked.
- About 790 random designs, with lists, unequal groups, turns and new things. Each box, dot and "+N" of the drawing, and each sample size, agreed with the download.
- Fast typing beside a slowed second tab, a tab that was frozen while another started a study, and full storage, which gets a notice.
- Six extreme shapes of 30,000 to 50,000 rows, such as 216 turns and 25,000 occasions. Each opened, and took a keystroke, in under half a second.
- Cells such as NaN, inf, 0x10 and 1e999, which are refused, and the descriptions of two studies that can't be laid out.
