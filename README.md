# Which statistical test?

A student measures forty leaves on eight plants in four trays, and thinks that her sample size is forty. This page shows her that it's two trays for each treatment, and what to do about it.

You answer five questions: what you measured, what sits inside what, what was measured again, where each treatment went, and whether anything else links your things. The page draws your design, says what's independent in it, and gives each treatment's sample size. It then advises one of 32 methods, and says why that fits, what to watch for and why its neighbors were rejected, or else it refers you to a statistician. You get a blank data table, an R script and a description to copy. If whole clusters were treated, 200 simulated runs show how often counting every measurement raises a false alarm.

Bring the table back once it's filled in, and the page checks it and counts what's missing. For five of the methods it also gives the result, with a plot and a sentence to copy.

## Starting it

The page runs in the browser, and has no server. It's written in Stet, whose pages are experimental, and it has only been tried in Chromium.

    stet run --watch      # serves the page at http://127.0.0.1:8080, and needs node
    stet prove            # proves the claims
    stet test             # runs the tests, some of which need Chromium
    stet test --scripts   # also runs test/printing.mjs
    stet release          # writes the site to site/dist

`test/printing.mjs` needs node, and **starts Chromium with its own sandbox turned off.** It opens nothing but the built page.

## An example

Suppose that you grew two plants in each of four trays, and warmed two of the trays. The page opens on one of its own examples, so press **Describe a new study**, and answer the questions.

1. Type `height` as what you measured, and choose **An amount**.
2. Type `8` and `plants`. They were in something bigger, so press **Yes, add it**, and type `4` and `trays`. Then tick **No, nothing**.
3. Choose **No, just once**.
4. Name the treatment `heat` and its groups `cool` and `warm`, and choose **Each tray**.
5. Tick nothing.

The page says "8 measurements, but only 4 independent trays", gives n = 2 trays for each group, and advises "Welch’s t test on the 4 tray means". Here is its blank table, filled in. Paste it under **Your data**, and press **Load what’s pasted**.

```
tray,plant,heat,height
1,1,cool,10
1,2,cool,12
2,3,cool,13
2,4,cool,15
3,5,warm,17
3,6,warm,19
4,7,warm,21
4,8,warm,23
```

**Your result** then has a plot and this sentence:

> The mean height was 12.5 for cool (2 trays) and 20.0 for warm (2 trays), and warm minus cool was 7.50 (95% confidence interval −4.11 to 19.1); Welch’s t test on the 4 tray means gave t = 3.00 on 1.85 degrees of freedom, and p = 0.104 (two-sided).

## Rules that must always hold

1. **The sample size for a treatment is the exact count of the units it was assigned to.** Data never change it.
2. **Paired or nested measurements never lead to a method that assumes they are independent.** The page may advise a t test on the tray means, since that gets one value from each tray.
3. **Unsupported designs are referred to a statistician with a description,** and so are tables with too little data. A referred study never gets a p value, and is never sent to the script for one.
4. **What you said was unequal is never taken as equal,** until you untick its box or remove what it was about. A group's size is used only for the things and groups that it was typed for.
5. **The R script does what the advice says.** It runs the method that the page names, reads each column as what the table says it is, keeps groups with different names apart, and has every column at the line where it uses it.
6. **A result comes only from a table that fits the study as it's now described,** whatever the order of its rows. Each measurement counts for the group that its own line names.
7. **A result is only for the advised method, and no simpler test stands in.** A tray or a person counts once at most in each group, however many rows it has.
8. **Your data are never saved, or put in a link.**
9. **A study of yours is lost only when you delete that very study,** so long as the browser's save can be read.

## The other rules

### Counting

A treatment that each thing got just once has sample sizes that add up to the number of those things in the whole study. They're the typed sizes if you said that the groups were unequal, and equal parts otherwise. The page asks, and doesn't guess, when counts don't divide evenly or a treatment isn't placed. A person who takes each treatment in turn counts once for each, and with several such treatments, everyone gets each combination once. To treat the only plant in each pot is to treat the pots.

If things were new each time, there's no result until you say whether their totals are for the whole study or for one time. The page asks again if you change which things you went back to, and it asks of a saved study or link that has no answer. A total for the whole study is divided equally among the times. If it doesn't divide, there's no result, though you can still get a referral. Lists and group sizes for new things are always for one time. If you remove the things that you went back to, the page asks about the repeats again.

### Changing an answer

Unequal groups go with their treatment to whichever level it's counted at. One box covers all the treatments that divide a level, and typing a size counts as ticking it. A treatment has no box while it's a number or is taken in turn, and is still unequal if you change it back.

Things that get a new parent have their list and group sizes emptied, and there's no result until you give them again or untick the box. A removed level takes its own list with it, and things that become the outermost have nothing to vary by. Removing a group or a treatment empties all of the sizes. Typing a size drops any that those treatments had at another level, or with other treatments, so sizes that you've replaced never come back.

A list goes by the order of the drawing, and so do sizes that are listed for each parent. If its parents were sorted by a treatment and are now sorted another way, as when classes are put in schools, the list is kept. There's then no result until you type it afresh, say that you've checked it, or undo the change.

### The advice

The method is the usual one for its kind of value, and amounts are averaged only if each mean is of the same number. A study of ratings or of yes and no, with one treatment or none, is warned if it's too small for its test to reach p < 0.05.

Every study that has a method and three or more times is warned that the method takes any two of them to be equally alike. Where the page works out its p value, it repeats the warning there, and says that the p value may be too small. Turns, and readings in a row, aren't times.

### Referrals

A study is checked once as you described it, and again when you load a table, going by the things that have data and by your own groups.

| A study is referred if | As described | With a table |
|-|-|-|
| a group has fewer than two units | Yes | Yes. Times count as groups if they're all that is compared. |
| it has fewer than two outermost things | Yes | Yes |
| a combination of the outermost things' groups has fewer than two | Yes | Yes |
| a pair or a block lacks one of the groups | Yes | Only if a matched method, other than the blocked ANOVA, is left with fewer than two complete ones. |
| it needs a mixed model for counts, ratings or yes and no, and has fewer than 10 outermost things | Yes, unless it can be averaged or matched instead. | Yes |
| there are too few units to fit a slope | Yes | No |
| whole clusters switch treatment while things inside them are followed | Yes | No |
| categories or times to an event are clustered | Yes | No |
| there are over 12 occasions | Yes | No |
| a complication is ticked | Yes | No |

The 10 and the 12 are rules of thumb. For a table, the page and the description give the first of these grounds that applies. The advice and its script still show, since they go by the answers.

A study with over 50,000 measurements gets no method, drawing or table. It's described straight from its answers, and so is a study that has a complication ticked while a question is still open.

A study inside one site is referred, since the page can't tell one hospital from one mouse. If the outermost level is one thing with others inside it, any referral adds that you can remove it if it's only where the study took place, and report your result as being for that place alone. That sentence is no part of the description. It's left out if a treatment, trait or number is counted at that thing, if that's what was gone back to each time, or while an open question could make either so.

### The script and the printout

In the script, things, times, groups and categories are factors, and the other columns are numbers. Names that are numbers come in order of size, as doses 0, 5 and 10 do, and any others follow alphabetically. The script stops if a column of numbers has a word in it. Like the page, it ignores spaces around a cell, and takes a typed +N for the same group as the download's '+N. Unlike the page, it needs commas.

On paper, whatever follows a table comes after its last row, however many sheets it takes.

### The filled-in table

Any study that has a table can take it back, as a UTF-8 file or pasted text, with commas or tabs. Columns go by their exact names. Other columns, empty lines and spaces around a cell are ignored. With tabs, a quote is taken as plain text throughout if a cell would otherwise hold both a tab and a line break.

A table is refused if it lacks or repeats one of the study's columns, if it can't be split into cells, as when a quote is never closed, or if it has a wrong line. The page counts the wrong lines, explains the first ten, and repairs nothing. Lines are numbered as a spreadsheet's rows are, with the header as line 1, so an empty line counts and a line break inside a cell doesn't. A wrong line is told of just the first of these faults:

1. With commas, one of its cells, in any column, holds a line break and at least as many commas as separate the header's cells, named or not. A quote may then have swallowed the next lines, as two ditto marks do. This goes for the header too, and for a line with nothing but a note.
2. Its things, its time and its treatments that were taken in turn match no row of the blank table, or an earlier line was for the same row.
3. It has more cells than the header, and a comma may have split one of its numbers, as in 12,5.
4. One of its other groups is empty or isn't spelled as one of the study's, or a value isn't what its instruction asks for. A count or a time can't be negative, "NA" isn't a number, and an order is from 1 to the number of turns. Any text is a category, since "Aa" and "aa" may be two.
5. A number such as age disagrees with its unit's earlier lines, or its order changes within a turn, or is the same for two of one person's turns.
6. It gives a thing another group than an earlier line did.

If you drew lots, you may type over the groups of any treatment or trait that a thing had just once, at any level. Things keep their numbers and their parents. The counts with data, the result, the plot and the sentence go by your groups, and the page says so if any differ from the blank table's. The drawing, the blank table and the link go by your answers alone.

Your table says which things were in a group, and your answers say how many. So once no line is wrong, a table is still refused if it puts more things in a group, or in a combination of groups, than the study has there, either in all or inside any one parent. That may be 31 patients on the drug where 30 were described, or both of a patient's eyes. The page counts such groups, explains the first ten, and points to the sizes in question 4. A line counts even if its measurement is empty, and a thing with no line takes a place that's left over.

A measurement is missing if its row is left out, or its outcome, its event or a number such as age is empty. The page counts them, and puts the number of units with data beside each sample size and in the description.

Your data are checked again whenever an answer changes. They go when you remove them, reload, or open another study in this tab or another.

### The result

The page works out Welch's t test, the paired t test, Welch's one-way ANOVA, the blocked ANOVA, and Fisher's exact test of two groups. Any other method is left to the script, and so is a blocked ANOVA with a partly filled block.

A unit's value is the mean of the measurements that are there, and the page warns if such means rest on unequal numbers. A paired t test uses the complete pairs, and names the others. A block with no data at all is left out and named too. A difference is the second group minus the first, in the page's order.

There's no p value if too little varies: neither group of Welch's t test, any one group of Welch's ANOVA, the differences within pairs or blocks, or the answers in Fisher's test. Variation as small as the computer's rounding counts as none.

### Saved studies

Your study is kept in the browser, and **Copy link** puts the whole of it in an address. Opening another sets it aside under **Earlier studies**, unless it's blank or an unchanged example. Each one there has a button that deletes it, which the arrow keys reach too. The page names what it deleted, and offers Undo for 30 seconds, or until a reload. F8 goes to the newest Undo. Each deletion has its own, and they put the studies back in their places in whatever order they're pressed.

## Limits that could mislead

- **Counts that divide evenly are taken to be equal,** unless you say otherwise.
- **In a list or a group's size, commas separate the numbers** if that gives the right number of them, and otherwise mark thousands. So with just two sites, "1,200" is 1 and 200, and has to be typed as 1200.
- **A list's numbers can move to another group without a question.** The page doesn't ask when a treatment first sorts the parents, or only sorts them further, or when you change a total, a size or the groups.
- **If you type over the groups, a list goes by your things' numbers.** Its hint says to go by the drawing, which sorts them by group. That's only the same until you draw lots.
- **A spreadsheet may change names** when it opens the table: 1.10 can become 1.1, 01 can become 1, and 3-4 a date. The script can't tell, and would merge two groups that now have one name. The page refuses a name that isn't the study's, and a group that has grown too large, so load the table there first. If so many rows were deleted that the merged group still fits, it doesn't notice, and may say that 1.10 has too few things with data. Import those columns as text, or use names such as "line 1.10".
- **A decimal comma just before a column of notes isn't noticed.** Under `pot,g,y,note`, the line `2,a,5,7` is 5 with the note "7", and not 5.7. Write decimals with a point.
- **The page can't always tell ditto marks from a quoted note.** A real note with a line break and a whole line's commas is refused. Ditto marks that enclose fewer commas, as they can in different columns or on lines that are cut short, still hide a line, which then counts as missing.
- **The script's difference may have the other sign,** since R takes the first group minus the second, in its own order.
- **The p values under "Why it matters" are of made-up data,** so they show for a referred study too. The simulation uses normal values and a pooled t test or ANOVA, whatever method was advised, and is shown for up to 40 clusters and 600 measurements. It can show the opposite of its lesson when the groups differ in both the number and the size of their clusters. With 3 litters of one pup against 9 of eight, it raises more false alarms by litter than by pup.
- **A referral for too few units to fit a slope can overstate its reason.** For 61 children in 60 families, with each child's age, it says that a model would fit them perfectly. It's only within the families that nothing is left over.
- **A printout has only about the first 10,000 rows of a table,** and then sheets with just its header. Download a larger one.
- **A table of 50,000 rows is slow.** It takes up to three seconds to load as a file, and about six if it's pasted. Each change of an answer can then take a second or so.
- **A save that can't be read is replaced without a word,** earlier studies and all. A copy stays in the browser's storage, under `notebook.unread`.
- **Column names lose their vowel signs** in scripts such as Hindi's, so पौधे becomes `प_ध`. The table and the script use the same names.

## What is proved, and what is only tested

The page turns the answers into a *design*, which lists every tray, plant, leaf and repeat with its parent and its groups. The proofs run from the answers to the design, the advice, the description and the script's text, and from a table's lines to the measurements that are gathered for a test. They don't rule out a crash, and don't cover what the page draws. Whatever isn't called proved below is only tested.

**No script has been run in R,** no result has been compared with a run of its script, and no statistician has reviewed the advice.

### Proved

**Sample sizes.** Each is the exact count of the units that its group was assigned to. For any answers that get a result, the design has the totals, lists, repeats and treatments that were typed, and no others. Sizes add up as "Counting" says, and a person who takes each treatment in turn counts once for each. The proofs take the code's word for which things were new each time, which treatments were taken in turn, which field belongs to which groups, and when treating a plant is treating its pot.

**Edits.** No edit forgets that groups are unequal or that numbers vary, except as the rules say, or moves a list to another level, or a size to other things or groups. No single edit but an answer about the repeats turns new things into the same ones. The proof doesn't say which parent each number in a list goes to.

**Independence.** If two values that the advised method gets come from the same tray, plant or person, then it isn't a method for independent values, and the advice names a grouping that the two share. If no data are missing, a matched method gets exactly one value for each group from each pair or block. A test of pairs is only advised for two groups, and nothing is averaged across the things that a treatment divides. The proofs trust the table in `rules/methods.stet` for what each method assumes.

**Referrals of a design.** A study gets no method if a ground under "As described" applies, except that one with under 10 clusters is only proved to get no mixed model for counts, ratings or yes and no. A referral always has a reason, and each reason is true of the design, so a design with none of them gets a method. The proof takes the code's word for how many units a slope needs. A referral's description has each total of things, each group's sample size and each reason. A study with over 50,000 measurements gets no design. One that has a design is never told to remove a thing that's one of several, or was treated or gone back to.

**The script's text.** A mixed model has a random effect for each grouping that the advice names, and a matched method names its pairs or blocks. Where one value stands for several rows, they're averaged first, by the columns of the averaged unit, of a matched method's pairs or blocks and of the factors, and no others. No two columns have the same name.

**An accepted table.** Each line has the things, time and turn of a row that no other line is for. That row gets the line's value, its things are in the groups that the line names, and all other rows are missing. Your groups change no sample size, nor how many of a group's things any parent has, nor anything else in the design. The number with data is the exact count of the units that have a measurement in the group, and is never more than the sample size.

**What a table gets.** A study that has a method is referred for its data just when a ground under "With a table" applies. The proof takes the code's word for when times count as groups, and takes the pairs or blocks to be the outermost things. A result is only given for the advised method, if that's one of the five, and never for a referred design. No outermost unit is in a group twice, each comes with just the measurements that it has there, and a matched test gets the same units in every group.

**Saved studies.** Opening a study drops no other, unless that's blank or an unchanged example. Deleting removes just the chosen study, and Undo adds just that one. Neither changes the open study or the order of the others.

### Only tested

- **What the proofs take on trust,** and that complete answers get a result at all, are checked on 1,000 studies that `rules/fieldwork.tests` makes up row by row. They have lists, unequal groups, and up to four levels, three treatments, six groups and 13 occasions. The units that a slope needs are only tested where every combination of groups is there.
- **Each control's edit,** the dropping of replaced sizes, and the questions about an empty field or a list's order are tested. That includes 1,000 runs of 40 steps, eight of them on the page.
- **The choice of method** is tested, as are the warnings, the neighbors, the wording, and whether a study with few clusters is referred, averaged or matched.
- **What R would do with a script** is worked out from R's manual. That covers how it reads each column, which rows it averages, each method's call, and terms such as `cage:week`.
- **Reading a table** is tested, from splitting its text to which fault a line is told of. Tests also check that every table which fits is accepted in any order, and that combinations keep their sizes.
- **Whether a study gets its result when it should,** from all of its units, is checked against a model of the script. The reason that a referred table is given is only tested too.
- **The arithmetic** is checked against the published figures for Student's sleep data, exact counts and separate workings in Python, and the simulation against an F table and a separately computed rate.
- **The page** is read back by tests, which follow the example above too. They read the link and the browser's storage to see that no data are there, and print tables of up to 600 rows on Letter and A4.

## The code

Everything is in site/src, and only `views/` and `app.stet` have vars or views.

- `rules/` goes from the answers to the advice. `answers` has what was typed, and `edits` has each change that can move a treatment, a list or a size, which handlers must go through. `counts` reads the numbers with `numerals`, `division` says how the treatments divide each level, `ordering` watches the lists' order, and `gaps` has what the page asks for. `reconstruct` builds the `design`, and `advice` chooses the method. `notebook` has the saved studies, and `older` reads old saves and links.
- `filled/` takes a table back. `lines` splits it, `checking` says which fault a line gets, and `grouping` makes a design with the table's own groups. `coverage` counts what has data, `shortfall` has every ground for too little, `gathering` collects a test's values, and `conclusion` decides what the table gets.
- `statistics/` has the five tests, and `simulation/` counts false alarms.
- `words/` phrases the results. `names` has what groups and methods are called, and `referral` has the sentences that all referrals share.
- `outputs/` makes the picture, the blank table, the script and the plot.
- `views/` draws the page, and `views/loading.stet` holds the loaded data.

`said`, `faithful`, `grounds`, `guarantees` and `joining` in `rules/` are only for the prover, and so is each `proofs/`. `said` sets out what the typed numbers mean. A spec function or a test's model may look like the code that it checks, and is kept apart from it on purpose.

A module's tests are beside it. The page's tests are at the top of site/src, in a file for each subject. They share `page_helpers.tests`, the script's tests share `outputs/script_helpers.tests`, and the studies and tables for both are in `rules/studies.tests` and `filled/tables.tests`.

The page uses Stet's look, data table, code view, tabs, menus, toasts, tooltips, file button and icons. It leaves out these parts:

- It has no **tree_view** or **zoomable,** since the drawing has to show all of the nesting at a glance, and it wraps and thins itself to fit.
- It has no **panes,** since the two columns have to become one on a phone, and the results scroll with the page.
- It has no **MultiSelect,** since a group is renamed in place and keeps the size that was typed for it.
- It has no **upload queue or drop zone,** since a table is read in the page and never sent, and is either chosen or pasted.
