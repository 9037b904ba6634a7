# Which statistical test?

A student measures forty leaves on eight plants in four trays, and thinks that her sample size is forty. This page shows her that it's two trays for each treatment, and what to do about it.

Open an example or choose **Describe a new study**, and answer five questions: what you measured, what sits inside what, what was measured again, where each treatment went, and whether anything else links your things. As you answer, the page gives you:

- a drawing of the design, what's independent in it, and each treatment's sample size;
- one of 32 methods, with why it fits, what to watch for, and why each of its neighbors was rejected;
- a blank data table to download, an R script that reads it, and a description to copy;
- for a treatment of whole clusters, 200 simulated runs of your design with no real effect, which show how often counting every measurement raises a false alarm.

Bring the table back once it's filled in, and the page checks it against your study and counts what's missing. If you drew lots, type each thing's real group over the table's. For five of the methods it also gives the result, with a plot and a sentence to copy.

There's no server. Your study is kept in the browser, along with each one that you set aside, and **Copy link** puts a whole study in an address. Your data go in neither.

    stet run --watch    # serves the page
    stet test           # the page tests need Chromium, and --scripts also prints the page
    stet prove
    stet release        # writes the site to site/dist

It's written in Stet, whose pages are experimental. It has only been tried in Chromium.

## The rules

The answers are turned into a *design*, which lists every tray, plant, leaf and repeat with its parent and its groups. The proofs run from the answers to the design, the advice, the description and the R script, and from a table's lines to the measurements that are gathered for a test. They don't rule out a crash, and don't cover what the page draws or what R does with a script.

### Sample sizes

**The sample size for a treatment is the exact count of the units it was assigned to.** This is proved (`rules/design.stet`). So is the following, for any answers that get a result (`rules/reconstruct.stet`, `rules/guarantees.stet`):

- The design has the totals, the lists and the number of repeats that were typed, and every treatment, with no others.
- **A treatment that each thing got just once has sample sizes that add up to the number of those things in the whole study.** They're the typed sizes if the groups were said to be unequal, and equal parts otherwise.
- A person who takes each treatment in turn counts once for each.

These proofs take four things on trust from the code, and those are only tested: which things were new each time, which treatments were taken in turn, which field belongs to which groups, and that treating the only plant in each pot counts as treating the pots. It's also only tested that complete answers get a result at all, and that with several treatments in turn, everyone gets each combination once. What the typed numbers mean is set out in `rules/said.stet`.

If things were new each time, the page asks whether their totals are for the whole study or for one time, and gives no result until you choose. It asks again if you change which things you went back to, and it asks of a saved study or link that has no answer. A total for the whole study is divided equally among the times. **If it doesn't divide, there's no result:** the page can't lay out a study that took different numbers at different times, though you can still get a referral for it. Lists and group sizes for new things are always for one time. If you remove the things that you went back to, the page asks about the repeats again. It's proved that no single edit but an answer about the repeats turns new things into the same ones.

In a list or a group's size, commas separate the numbers if that gives the right number of them, and otherwise mark thousands. So with just two sites, "1,200" is 1 and 200, and has to be typed as 1200.

### Edits

**What you said was unequal is never taken as equal,** until you untick its box or remove what it was about. Unequal groups go with their treatment to whichever level it's counted at. Things that get a new parent have their list and group sizes emptied, and there's no result until you give them again or untick the box. A removed level takes its own list with it, and things that become the outermost have nothing to vary by. One box covers all the treatments that divide a level, and typing a size counts as ticking it. A treatment has no box while it's a number or is taken in turn, and is still unequal if you change it back.

**A group's size is used only for the things and groups that it was typed for.** Removing a group or a treatment empties all of the sizes. Typing a size drops any that those treatments had at another level, or with other treatments, so sizes that you've replaced never come back.

**A list goes by the order of the drawing,** and so do sizes that are listed for each parent. If its parents were sorted by a treatment and are now sorted another way, as when classes are put in schools, the list is kept, and there's no result until you type it afresh, say that you've checked it, or undo the change (`rules/ordering.stet`). This is only tested. The page doesn't ask when a treatment first sorts them, or only sorts them further, or when you change a total, a size or the groups, though those can put a number under another group too.

It's proved (`rules/edits.stet`) that no edit forgets that groups are unequal or that numbers vary, except as above. Nor does one move a list to another level, or a size to other things or groups. The proof doesn't say which parent each number in a list goes to. It's only tested that each control makes the right edit, that replaced sizes are dropped, and that the page asks for an empty field.

### Independence

**Paired or nested measurements never lead to a method that assumes they are independent.** The page may advise a t test *on the tray means*, which gets one value from each tray. It's proved (`rules/guarantees.stet`, `rules/advice.stet`) that:

- If any two values given to the advised method come from the same tray, plant or person, then that method isn't one for independent values, and the plan names a grouping that the two share.
- If no data are missing, a matched method gets exactly one value for each group from each pair or block, and a test of pairs is only advised for two groups.
- The plan never averages across the things that a treatment divides.

What each method assumes is written by hand in `rules/methods.stet`, and the proofs trust that table.

**The R script does what the plan says.** Only parts of its text are proved (`outputs/r_script.stet`):

- A mixed model has a random effect for each of the plan's groupings, and a matched method names its pairs or blocks.
- Where one value stands for several rows, they're averaged first, by the columns of the plan's unit, of a matched method's pairs or blocks and of the factors, and no others.
- No two columns have the same name.

**A script has every column that it uses, at the line where it uses it.** That's only tested, by following the made-up studies' scripts line by line (`outputs/r_running.tests`). It isn't proved that a script runs.

It's only tested that the averaging gathers the right rows of the table, that terms such as `cage:week` are there and no wrong ones are, that the advice and the description name the same terms, and that the R function which is called uses them.

### The table and the script

**The script reads each column as what the table says it is, and runs the method that the page names.** Things, times, groups and categories are factors, and the other columns are numbers. All of this section is only tested, and without R: `outputs/r_reading.tests` works out what the script's opening lines make of a filled-in table, `outputs/r_methods.tests` has the calls for each of the 32 methods, and `outputs/data_sheet.tests` has the form in which each value has to be asked for.

**Groups with different names stay different groups in R,** and so do an outcome's categories, since the script reads them as text. Names that are numbers come in order of size, as weeks 1 to 12 and doses 0, 5 and 10 do, and any others follow alphabetically. The script stops if a column of numbers has a word in it. Like the page, it ignores spaces around a cell, and takes a typed +N for the same group as the download's '+N.

**A spreadsheet may itself change such names** when it opens the table: 1.10 can become 1.1, 01 can become 1, and 3-4 a date. The script can't tell, and would merge two groups that now have one name. The page refuses a name that isn't one of the study's, and a group that has grown too large, so load the table there first. It can't notice a merger if so many rows were deleted that the merged group still fits. Import those columns as text, or use names such as "line 1.10".

**On paper, whatever follows a table comes after its last row,** however many sheets it takes. That's only tested: `test/printing.mjs` has Chromium print tables of up to 600 rows on Letter and A4, and reads where each line lands.

### The filled-in table

Any study that has a table can take it back, as a UTF-8 file or pasted text, with commas or tabs. Columns go by their exact names, and rows may come in any order. Other columns, empty lines and spaces around a cell are ignored.

**A result comes only from a table that fits the study as it's now described, whatever the order of its rows.** A table that lacks or repeats one of the study's columns is refused, and so is one that can't be split into cells, as when a quote is never closed, or that has a wrong line. The page counts the wrong lines, explains the first ten, and repairs nothing. Lines are numbered as a spreadsheet's rows are, with the header as line 1, so an empty line counts and a line break inside a cell doesn't. A line is wrong if:

- its things, its time and its treatments that were taken in turn match no row of the blank table, or an earlier line was for the same row;
- one of its other groups is empty, isn't spelled as one of the study's, or isn't the one that an earlier line gave the same thing;
- a value isn't what its instruction asks for. A count or a time can't be negative, and "NA" isn't a number. A number such as age has to agree with its unit's earlier lines. An order is from 1 to the number of turns, is the same throughout a turn, and differs between one person's turns. Any text is a category, since "Aa" and "aa" may be two;
- it has more cells than the header, and a comma may have split one of its numbers, as in 12,5;
- with commas, one of its cells, in any column, holds a line break and at least as many commas as separate the header's names. The page says that a quote may have swallowed the next lines, as two ditto marks do. This goes for the header too, and for a line with nothing but a note. A column with no name counts as one of the header's.

**That last rule is a limit, since the text can't settle what she meant.** A real note with a line break and that many commas is refused. Ditto marks that enclose fewer commas, as they can in different columns or on lines that are cut short, still hide a line, which then counts as missing. With tabs, a quote is taken as plain text throughout if a cell would otherwise hold both a tab and a line break.

It's proved (`filled/checking.stet`) that each line of an accepted table has the things, time and turn of a row that no other line is for, that this row gets that line's value, and that all other rows are missing. The rest is only tested: splitting the text into lines, finding each column, reading a value from its cell, what each instruction allows, which lines count as empty or missing, that ages and orders agree, that a table which fits is accepted in any order, and that the page checks against the current answers.

**A measurement counts for the group that its own line names.** She may type over the groups of any treatment or trait that a thing had just once, at any level. Things keep their numbers, and sit inside what they did, so a list for each parent goes by those numbers. The counts with data, the result, the plot and the sentence go by her groups, and one sentence says so if any line's differ from the blank table's. The drawing, the blank table and the link don't change.

**Her table says which things were in a group, and her answers say how many.** So it's refused if it puts more things in a group, or in a combination of groups, than the study has there, either in all or inside any one parent: 31 patients on the drug where 30 were described, or both of a patient's eyes. No one line is to blame, so this is checked once no line is wrong. The page counts such groups, explains the first ten, and points to the sizes in question 4. A line counts even if its measurement is empty, and a thing with no line takes a place that's left over.

It's proved (`filled/checking.stet`, `filled/grouping.stet`) that in an accepted table, each row's things are in the groups that its line names, so no thing is in two groups of a treatment that it had once. It's also proved that her groups change no sample size, nor how many of a group's things any parent has, nor anything else in the design. These are only tested: finding a treatment's column, that combinations keep their sizes too, that every table which fits is accepted, that one with the blank table's groups is read as the drawing has it, and that the page shows her groups' figures. `filled/checking.tests` draws lots in the made-up studies, adds slips, and compares the verdict with one from the tables' text alone.

**Data never change an assigned sample size.** A measurement is missing if its row is left out, or its outcome, its event or a number such as age is empty. The page counts them, and puts the number of units with data beside each sample size and in the description.

A sample size is worked out from the design alone. It's proved (`filled/coverage.stet`) that the number with data is the exact count of the units that have a measurement in the group, and is never more than the sample size.

**She's never sent to the script with too little data.** Going by her own groups, the study is referred if:

- a group has fewer than two units with data. Times count as groups only if they're all that is compared;
- fewer than two of its outermost things have data;
- a combination of the outermost things' groups has fewer than two with data;
- its method is matched, other than the blocked ANOVA, and has fewer than two complete pairs or blocks;
- its method is a mixed model for counts, ratings or yes and no, and fewer than 10 of its outermost things have data.

The page and the description give the first of these that applies. The advice and its script still show, since they go by the answers. It's proved (`filled/conclusion.stet`) that such a table gets no result and isn't sent to the script for one, and that no other table is referred for its data. The proof takes the code's word for when times count as groups, and takes the pairs or blocks to be the outermost things. Those are only tested, as is the reason that's given.

**Her data are never saved, or put in a link.** They go when she removes them, reloads or opens another study, in this tab or another. When an answer changes, they're checked again. This is only tested, by reading the link and the browser's storage.

### The result

The page works out Welch's t test, the paired t test, Welch's one-way ANOVA, the blocked ANOVA, and Fisher's exact test of two groups. Any other method is left to the script, and so is a blocked ANOVA with a partly filled block. **No simpler test stands in, and a referred study never gets a p value.** The p values under "Why it matters" are of made-up data, and stay.

**A tray or person counts once at most in each group, however many rows it has.** Its value is the mean of the measurements that are there, and the page warns if such means rest on unequal numbers. A paired t test uses the complete pairs, and names the others. A block with no data at all is left out and named too.

**Every study that has a method and three or more times is warned that the method takes any two of them to be equally alike.** Where the page works out such a study's p value, it repeats the warning beside it, and says that the p value may be too small. Turns, and readings in a row, aren't times. This is only tested.

A difference is the second group minus the first, in the page's order. R takes the first minus the second, in its own order, so the script's sign may differ.

There's no p value if too little varies: neither group of Welch's t test, any one group of Welch's ANOVA, the differences within pairs or blocks, or the answers in Fisher's test. Variation as small as the computer's rounding counts as none.

It's proved (`filled/conclusion.stet`) that a result is only given for the advised method, if that's one of the five, and never for a referred design. It's also proved that no outermost unit is in a group twice, that each comes with just the measurements that it has in that group, and that a matched test gets the same units in every group. These are only tested:

- That a study gets its result when it should, from all of the units that the script would use. `filled/conclusion.tests` compares them with a model of the script, on the made-up studies that have one of these methods, with and without lots.
- That each unit's mean is taken and each method runs its own test. The arithmetic is checked against the published figures for Student's sleep data, exact counts, and separate workings in Python. **No result has been compared with a run of its script.**
- The figures, the plot and the sentence, by reading them back from the page.

A table of 50,000 rows takes two or three seconds to load as a file, with or without her own groups, and about six if it's pasted. Each change of an answer then takes about half a second more.

The script is stricter than the page in one way: it needs commas.

### Referrals

**Unsupported designs are referred to a statistician with a description.** It's proved (`rules/advice.stet`, `rules/grounds.stet`) that no method is advised if:

- a complication is ticked;
- everything comes from one unit, or a group or a combination of the outermost units' groups has fewer than two;
- a block lacks one of the groups, or there are too few units to fit a slope;
- whole clusters switch treatment while things inside them are followed;
- categories or times to an event are clustered;
- there are over 12 occasions.

Nor is a mixed model advised for counts, ratings or yes and no with under 10 clusters. Both numbers are rules of thumb. Whether such a study is referred, averaged or matched is only tested.

These grounds go by the study as it was described. A filled-in table is checked again only for those under "The filled-in table", and not, say, for whether enough units are left to fit a slope.

It's also proved that a referral always has a reason, and that each reason is true of the design, so a design with none of these gets a method. The proof takes the code's word for how many units a slope needs. That number is only tested, on studies that have every combination of groups. A referral's description is proved to have each total of things, each group's sample size and each reason (`words/referral.stet`). The wording around those is only tested.

**A study inside one site is referred,** since the page can't tell one hospital from one mouse. If the outermost level is one thing with others inside it, any referral adds that you can remove it if it's only where the study took place, and report your result as being for that place alone. That sentence is left out if a treatment, trait or number is counted at that thing, or if it's what was gone back to each time, and also while an open question could make either so. It's no part of the description. For a study with a design, it's proved that you're never told to remove a thing that's one of several, or was treated or gone back to (`rules/guarantees.stet`). That the sentence shows when it should is only tested.

A study with over 50,000 measurements is proved to get no design, and so no method, drawing or table. It's described straight from its answers, and so is a study that has a complication ticked while a question is still open (`words/outline.stet`). It's only tested that those two get a description, and that it has their totals, lists and sizes.

### Earlier studies

**A study of yours is lost only when you delete that very study,** so long as the browser's save can be read. Each one in **Earlier studies** has a button that deletes it, which the arrow keys reach too. The page names what it deleted, and offers Undo for 30 seconds, or until a reload. F8 goes to the newest Undo. Each deletion has its own, and they put the studies back in their places in whatever order they're pressed.

It's proved (`rules/notebook.stet`) that:

- Opening a study drops no other, unless that's blank or an unchanged example.
- Deleting removes just the chosen study, and Undo adds just that one. Neither changes the open study or the order of the others.

It's only tested that a study goes back to its own place, that each button is for the study beside it, and that a deletion is saved.

## Limits that could mislead

- **A decimal comma just before a column of notes isn't noticed.** Under `pot,g,y,note`, the line `2,a,5,7` is 5 with the note "7", and not 5.7. Write decimals with a point.
- **If you type over the groups, a list goes by your things' numbers.** Its hint says to go by the drawing, which sorts them by group. That's only the same until you draw lots.
- **Names that a spreadsheet merged can get a misleading referral.** If 1.10 became 1.1, and the merged group still fits, the page says that 1.10 has too few things with data.
- **"Why it matters" can show the opposite of its lesson** when the groups differ in both the number and the size of their clusters. With 3 litters of one pup against 9 of eight, its pooled t test raises more false alarms by litter than by pup.
- **A referral for too few units to fit a slope can overstate its reason.** For 61 children in 60 families, with each child's age, it says that a model would fit them perfectly. It's only within the families that nothing is left over.
- **A printout has only about the first 10,000 rows of a table,** and then sheets with just its header. Download a larger one.
- **A save that can't be read is replaced without a word,** earlier studies and all. A copy stays in the browser's storage, under `notebook.unread`.
- **Column names lose their vowel signs** in scripts such as Hindi's, so पौधे becomes `प_ध`. The table and the script use the same names.

## What's only tested

Besides what's named above:

- That the method is the usual one for its kind of value, and that amounts are averaged only if each mean is of the same number.
- That the page asks, and doesn't guess, when counts don't divide evenly or a treatment isn't placed. Counts that do divide are taken to be equal unless you say otherwise.
- That a study of ratings or of yes and no, with one treatment or none, is warned if it's too small for its test to reach p < 0.05.
- The drawing, the table, the rejected neighbors, saving and links, mostly by reading them back from the page.
- The simulation, against an F table and a separately computed rate. It uses normal values and a pooled t test or ANOVA, whatever method was advised, and is shown for up to 40 clusters and 600 measurements.
- The R scripts, by their text. **None has been run in R,** and no statistician has reviewed the advice.

`rules/fieldwork.tests` makes up 1,000 studies row by row, with lists and unequal groups, up to four levels, three treatments and six groups, and up to 13 occasions. The sample sizes, the table and the description are compared with those rows, and each script's columns are tried on its table. `rules/edits.tests` makes 1,000 runs of 40 steps beside its own notes of what was said, and `controls.tests` makes eight of them on the page.

## The code

In site/src, `rules/` has the answers, the design and the choice of method, and `rules/older.stet` reads old saves and links. A handler that can move a treatment, a list or a size goes through `rules/edits.stet`. `said`, `faithful`, `grounds`, `guarantees` and `joining` in `rules/` are only for the prover, and so is each `proofs/`. `filled/` reads and checks a filled-in table, gives it a design with her groups, and decides what it gets, `statistics/` has the five tests, and `views/loading.stet` holds her data. `words/` phrases the results, `outputs/` makes the picture, the table, the script and the plot, and `simulation/` counts false alarms. Only `views/` and `app.stet` have vars or views.

The page uses Stet's look, data table, code view, tabs, menus, toasts, tooltips, file button and icons. It leaves out these parts:

- **tree_view and zoomable,** since the drawing has to show all of the nesting at a glance, and it wraps and thins itself to fit.
- **panes,** since the two columns have to become one on a phone, and the results scroll with the page.
- **MultiSelect,** since a group is renamed in place and keeps the size that was typed for it.
- **The uploads' queue and drop zone,** since a table is read in the page and never sent, and is either chosen or pasted.
