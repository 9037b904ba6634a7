# Which statistical test?

A student measures forty leaves on eight plants in four trays, and thinks that her sample size is forty. This page shows her that it's two trays for each treatment, and what to do about it.

Open an example or choose **Describe a new study**, and answer five questions: what you measured, what sits inside what, what was measured again, where each treatment went, and whether anything else links your things. As you answer, the page gives you:

- a drawing of the design, what's independent in it, and each treatment's sample size;
- one of 32 methods, with why it fits, what to watch for, and why each of its neighbors was rejected;
- a blank data table to download, an R script that reads it, and a description to copy;
- for a treatment of whole clusters, 200 simulated runs of your design with no real effect, which show how often counting every measurement raises a false alarm.

There's no server. Your study is kept in the browser, along with the last twelve that you set aside, and **Copy link** puts a whole study in an address.

    stet run --watch    # serves the page
    stet test           # the page tests need Chromium
    stet prove
    stet release        # writes the site to site/dist

It's written in Stet, whose pages are experimental. It has only been tried in Chromium.

## The rules

The answers are turned into a *design*, which lists every tray, plant, leaf and repeat with its parent and its groups. The proofs are about any such design, and about calls that return. **Turning answers into a design is only tested,** apart from the proof that dealing counts out as units loses, invents and misplaces none.

**The sample size for a treatment is the exact count of the units it was assigned to.** This is proved (`rules/design.stet`). A person who takes each treatment in turn counts once for each.

**A treatment that each thing got just once has sample sizes that add up to the number of those things in the whole study.** This is only tested, on generated studies. If things were new each time, the page asks whether their totals are for the whole study or for one time, and gives no result until you choose. It asks again if you change which things you went back to, and it asks of a saved study or link that has no answer. A total for the whole study is divided equally among the times. **If it doesn't divide, there's no result:** the page can't describe a study that took different numbers at different times. Lists and group sizes for new things are always for one time.

**What you said was unequal is never taken as equal,** until you untick its box or remove what it was about. Unequal groups go with their treatment to whichever level it's counted at. Things that get a new parent have their list and group sizes emptied, and there's no result until you give them again or untick the box. A removed level takes its own list with it, and things that become the outermost have nothing to vary by. One box covers all the treatments that divide a level, and typing a size counts as ticking it. That also drops any sizes that those treatments had at another level, or with other treatments, so sizes that you've replaced never come back. A treatment has no box while it's a number or is taken in turn, and is still unequal if you change it back. It's proved that adding or removing a level changes neither which treatments are marked unequal nor which of the other inner levels vary (`rules/answers.stet`). The other edits, and that the page then asks, are only tested.

**Paired or nested measurements never lead to a method that assumes they are independent.** It's proved that if any two values given to the advised method come from the same tray, plant or person, then that method isn't one for independent values, and the plan names a grouping that the two share (`rules/guarantees.stet`). It's also proved that the plan never averages across the things that a treatment divides. The page may advise a t test *on the tray means*, which gets one value from each tray. What each method assumes is written by hand in `rules/methods.stet`, and the proof trusts that table.

**Unsupported designs are referred to a statistician with a description.** It's proved that no method is advised if a complication is ticked, or if any group has fewer than two units, and that a referral always has a reason (`rules/advice.stet`). The description is only tested, and so are the other grounds:

- everything comes from one unit, or a combination of treatments has only one;
- a block lacks one of the groups, or there are too few units to fit a slope;
- whole clusters switch treatment while things inside them are followed;
- categories or times to an event are clustered;
- there are over 12 occasions, or a mixed model for counts, ratings or yes and no would have under 10 clusters. Both numbers are rules of thumb;
- there are over 50,000 measurements. Such a study gets a description, but no drawing or table.

## What's only tested

- That ordinary designs get a method, and that it's the usual one for their kind of value.
- That the page asks, and doesn't guess, when counts don't divide evenly or a treatment isn't placed. Counts that do divide are taken to be equal unless you say otherwise.
- The drawing, the table, the rejected neighbors, saving and links, mostly by reading them back from the page.
- The simulation, against an F table and a separately computed rate. It uses normal values and a pooled t test or ANOVA, whatever method was advised, and is shown for up to 40 clusters and 600 measurements.
- The text of some of the R scripts. **None has been run in R,** and no statistician has reviewed the advice.

## The code

In site/src, `rules/` has the answers, the design and the choice of method, and `rules/older.stet` reads old saves and links. `words/` phrases them, `outputs/` makes the picture, the table and the script, and `simulation/` counts false alarms. Only `views/` and `app.stet` have vars or views.

The page uses Stet's look, data table, code view, tabs, menus, toasts, tooltips and icons. It leaves out these parts:

- **tree_view and zoomable,** since the drawing has to show all of the nesting at a glance, and it wraps and thins itself to fit.
- **panes,** since the two columns have to become one on a phone, and the results scroll with the page.
- **MultiSelect,** since a group is renamed in place and keeps the size that was typed for it.
