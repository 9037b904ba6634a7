# Reviews

## 2027-01-08, at ca39984

One bug. The page was built and driven in Chromium. There was no R to run, so scripts were read as the page shows them.

### Bug: the script can't run a paired t test or a blocked ANOVA on the means of things

**Input.** Open "Leaves in trays". In question 4, choose "Each plant", and then open **R script**.

**Right answer.** The page advises a "Paired t test on the 8 plant means", matched by tray, and works that out from a filled-in table. README.md says that the script does what the plan says, and runs the method that the page names.

**What it did.** The script ends like this, apart from its comments:

    study <- aggregate(leaf_area ~ plant + temperature, data = study, FUN = mean)
    sets <- na.omit(with(study, tapply(leaf_area, list(tray, temperature), mean)))
    t.test(sets[, 1], sets[, 2], paired = TRUE)

`aggregate` returns only the columns in its formula. So the second line asks for `tray`, which is gone, and R has to stop there, whatever the data.

**It's worse for a blocked ANOVA,** where the script may be her only way to a result. Take the yield of 36 plants in 18 plots in 6 blocks, with varieties a, b and c applied to plots, and leave both of plot 1's yields empty. The page says "This result is left to the R script", and that script has no `block` by its last line:

    study <- aggregate(yield ~ plot + variety, data = study, FUN = mean)
    summary(aov(yield ~ block + variety, data = study))

It was the same for traits, for means of readings, and for counts or yes and no that are averaged. The scripts that match turns or weeks, and those that average nothing, had their columns.

### For the owner to decide

Each of these was seen, and none breaks a written rule.

- **Missing data don't reopen most grounds for referral.** Take yes or no for 48 mice in 12 cages, with the treatment applied to cages, and data from just four cages. She's still sent to the script for a logistic mixed model, which the page won't advise for under 10 cages. So she is with a 2 × 2 study that has no data in two combinations, McNemar's test with no complete pair, and a one-sample study with no data at all.
- **A notes column hides a decimal comma.** Under the header `pot,g,y,note`, the line `2,a,5,7` is accepted as 5 with no warning, where she meant 5.7.
- **Ditto marks hide lines in a table that's typed with commas.** With a lone `"` as the note of pots 2 and 4, pots 3 and 4 are counted as missing, and the test runs without them: p = 0.0715, and not 0.00360. With tabs, all six are read.
- **A list's hint doesn't allow for lots.** In "Uneven classes" it says to go by the drawing, "which sorts the classes by teaching". But if she types over the groups, the list has to go by her class numbers. And changing the groups' sizes to 2 and 4 moves class 3 to projects without asking, as README.md says.
- **Names that a spreadsheet merged get a misleading referral** if the group still fits. With 1.10 turned into 1.1, and half of each one's rows deleted, the page says that 1.10 has too few pots. It gives no p value.

### What was tried, and held

- 600 random tables for the five tests, with lots, ties, gaps, and shuffled rows and columns, against separate workings in exact fractions. Every p value, interval, count with data and refusal to test agreed.
- 710 random designs, each with its download filled in and loaded. None panicked, was refused or changed a sample size, and no referred one got a p value. A script was read for each method that came up.
- 18 pairs of odd group names, a table given twice, one with only a header, other encodings, numbers near a float's limits, a file chosen again after a change, and groups renamed after loading.
- Eight shapes of study at or near 50,000 rows, and a file with a million empty lines. Each loaded in under two seconds.
- Two deletions undone while a second tab opened another study, going back to a cached page after another tab's work, a damaged link, and widths from 320 to 1,400.
