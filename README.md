# Emission Cut Planner

A web page that divides one budget among overlapping carbon measures, so that insulation, heat pumps and solar panels never claim the same saving twice. It has no server, and keeps your work in the browser. It's written in Stet, whose pages are experimental, and has only been tried in Chromium.

It opens on a made-up office. Play with that, or press **Start your own**.

1. Under **Energy**, enter a year's fuel and electricity by what it's used for, with your own emission factors and prices.
2. Under **Plan**, set the target and the budget, add your quotes, and slide money among them. The stepped chart shows what each measure still cuts after those before it. If you have several quotes for one job, **Add a rival** to it, and **Choose** between them. **Suggest** searches for a good split.
3. **Save plan**, and see your plans under **Compare**, by tons cut, running cost and distance from the target.

Changes can be undone, and everything can be saved to a file and opened elsewhere.

    stet run --watch    # serves the page, and needs Node 22.15 or later
    stet test           # runs the tests, some of them in Chromium
    stet test --scripts # also drives Chromium's own tabs and mouse, by the scripts in test/
    stet prove          # proves the claims
    stet release        # writes the site to site/dist

site/src/rules has the arithmetic and its claims, site/src/state.stet has the saved project and its history, and site/src/views draws them.

## What's proved

These rules hold for every office, quote and budget, whenever a calculation finishes. The proofs cover site/src/rules, where the files named below are. That a control calls the right rule, and that the page draws and stores its answer, is only tested. So are Undo and hearing what another tab has done.

A **job** is one improvement, such as insulating, and may have several quotes. The chosen one is a **measure**, and the others are its **rivals**. A quote's **room** is the most units that can be bought. A measure's **leftover** is money on its slider that's too small for another unit. The three **stages** are using less, switching fuels and cleaning the supply.

**Money** (plan.stet, quote.stet)

- Spending never exceeds the budget. What's spent and what's unspent make up the budget, to the cent.
- A measure buys as many whole units as its money covers. Its leftover counts as unspent.
- A slider gets the sum that's asked for, as far as its room and the unspent money allow. That never changes what another measure buys.
- A smaller budget takes back no more money than it must: leftovers first, and then from the last measures. If it covers what's spent, no unit is lost.

**Savings and figures** (sequence.stet, office.stet, report.stet, plan.stet)

- Each measure acts once, and the stages act in sequence.
- A measure does just what its whole units are quoted to do, to the energy that earlier measures leave. A leftover adds nothing.
- No energy is saved twice. For each use, what the measures save and what's left add up to today's use, and no measure takes more than is left. Clean power only counts against electricity that's still needed.
- The measures' savings add up to the total cut. That's today's emissions less those of the energy that's left, by your own factors, and is never more than the office emits.
- The chart's steps are the plan's own, and lead without a gap from today's emissions to what remains. They still add up once they're rounded, which moves each by less than 0.01 t.
- The headline's percentage is the tons that are cut or added, divided by today's, to the nearest tenth. Both amounts are taken as they're shown, and an exact half goes up. It's 0% if today's are shown as 0.00 t.
- The target and each measure's overlap are right to the nearest 0.01 t. The running cost and each cost per ton are right to the nearest whole unit of money, and the payback to the nearest tenth of a year.

**Changing quotes** (plan.stet, project.stet)

These rules are about the plan on the sliders. A new price can still change what a saved plan can afford, in any of its jobs. Two things here are only tested: telling whether a quote that you save stays in its job or moves to the one that you picked, and that an ordinary edit or a move keeps the other jobs in order.

- Saving a quote, at a new price or not, never changes what another job buys, and never makes any job buy more units than it had.
- At a new price, a measure that stays in its job keeps its units, and has just the money for them. It keeps fewer only for lack of room or of budget. Other measures lose only leftovers, and only once the unassigned money has gone.
- At the same price, a measure that stays in its job keeps its money, up to the cost of all its units.
- A quote that moves has no money. It becomes a rival, or a job of its own at the end of its stage.
- If a chosen quote is removed, its oldest remaining rival is chosen, with no money.
- Adding, editing, removing or dragging a quote leaves the other measures their quotes and their order. They keep their money too, except for the leftovers that a new price takes.
- A switch isn't saved if its fuel has another unit than it was entered in. Only a switch is refused for that, and only if its own fuel's unit, or its use's fuel, has changed. That a form remembers the units that it opened with is only tested, as are the units of the fields under Energy.
- Removing a use removes just the quotes that work on it, chosen or not.
- Saving or removing a quote, or removing a use, loses only what its dialog showed, even if the project has changed since the dialog opened.

**Rivals** (plan.stet, choice.stet, project.stet)

- No plan buys from two quotes of one job. Every job has exactly one chosen quote, and its rivals are in the same stage.
- Choosing a rival buys the same share of the job, rounded up to whole units, or as many as the budget covers. The job keeps its place, and no other job loses a unit.
- Choosing a rival gives the units, cut, running cost and spending that were worked out to show beside it. It's only refused if those are out of date.

**Saved plans** (saved_plan.stet, comparison.stet, project.stet, plan.stet)

- Saving a plan keeps the units that it buys, and their order. It changes no plan with another name, ignoring capitals. Deleting a plan leaves the rest.
- A saved plan never comes back with more units, and comes back unit for unit if it still fits.
- It's worked out and paid for in its own order, stage by stage. A measure gets fewer units only for lack of room, or of money once the earlier ones are paid for.
- Opening it chooses the quotes that it bought. If several of those now share a job, only the first is chosen. A job in which it bought nothing keeps its chosen quote and its place in the list, and has no money.
- Compare has each plan's own cut, distance from the target, running cost, spending and payback, and opening a plan gives those very figures. A saved plan is marked as cut back exactly when it buys less than was saved.
- Dragging a measure or choosing a rival never changes a saved plan's purchases, their order, its figures or whether it's cut back.

**Changing a fuel's unit** (conversion.stet, project.stet)

- The change happens whole or not at all. It's refused exactly when a converted amount would be outside its limits, or the fuel's unit, factor or price has changed since the form opened.
- It changes no other fuel, no money on a slider, no quote's price or room, and no saved plan's list of purchases.
- That fuel's uses, and what each switch on them replaces, are converted to the nearest whole unit, for rivals too. The factor and the price are converted to five decimal places. Halves go up. The sizes of a therm and a gallon are only tested.

**Suggest** (suggest.stet, saved_plan.stet)

- A suggestion keeps the budget, and each job's quotes and place. It's never worse for your aim than the plan that it started from.
- If the target is already met, "Meet the target for less" stays on target and spends no more.
- The sliders get the units that were found. A job in which nothing is bought keeps its chosen quote.

**The whole project** (plan.stet, project.stet)

- No change can make a project that breaks the rules which are checked on reading, below.

## What's checked at run time

- Each number and name that's entered is checked against its limits.
- A file or a browser's saved text is checked against those limits each time that it's read. It's refused if it has a name that the planner doesn't know, at any depth, or gives one twice. It's also refused if it's over budget, has measures out of sequence, repeats an id or has one that wasn't given out, has a quote for a missing use or two orders for one measure, has a job that mixes stages or hasn't exactly one chosen quote, or measures electricity in anything but kWh.
- Other edits by hand are accepted, even if the page wouldn't make them. A part that has a default, such as `rates`, is read as that default if it's left out. If two plans have one name, saving under it replaces the first. A `next_id` at the very top of Int's range makes adding anything fail, and loses nothing.
- What the page itself has saved still opens. Damaged text that an older version accepted may now be refused, even if it's already stored. An older version of the page refuses a project that has rivals, and may refuse one that once had them.

## What's only tested

- The total overlap, Compare's lists of purchases, and the figures that a view works out for itself, such as how much of a measure isn't needed. These are compared with answers that were worked out by hand, as are the proved formulas.
- That a calculation always finishes, which is tried on very large entries and on random edits.
- That a project reads back from its text as it was written, that a file from the first version opens, and that an unknown name is refused.
- How good a suggestion is. It matches an exhaustive search in the tests, but not always: over 150 variations of the example, it missed the biggest cut in 11, by 1.7% at most. With three rivals added, over 51 budgets, it missed in 10, by 3.2% at most. "Meet the target for less" can miss by far more: with one large quote, it has been seen to spend $100,000 where $67,000 would do.
- That Suggest tries the rivals, that a chosen quote that moves leaves its job to the oldest rival, and that a form knows its job through another tab's changes.
- Whose leftovers a slider or a new price takes first. For a new price, that's compared with a plain model, after random edits.
- That project.stet's short methods, such as those that slide by id or rename a use, make the change that's asked for.
- Everything that the page draws and does, with undo, two open tabs and a phone's screen. Touch is emulated, and a switch of tabs is tried in Chromium with no window. A touch that stops the page gliding was only tried by hand, and a pen hasn't been tried.

## Jobs and rival quotes

- A job has one or more quotes, and exactly one is chosen. The others are its rivals. They share a stage, but may differ in all else. A job has one row, slider, place and step, under its chosen quote's name. Its rivals are listed in its row, oldest first, by when each quote was first entered.
- **No plan ever buys from two quotes of one job,** whether it's slid, suggested, compared or opened.
- **Add a rival** opens a form that's filled in from the chosen quote, but for its name. Every quote's form has **Same job as**, which offers the stage's jobs that have another quote, and starts at the quote's own.
- A quote that moves gives back its money, and becomes a rival, or a job of its own at the end of its stage. If the chosen quote moves or is removed, its oldest rival is chosen, with no money. A job with no quote goes.
- **Choose** frees the job's money, and buys the same share of the job from the rival: the units bought, times the rival's room, divided by the old room, rounded up. It takes money as a slider does, but only for whole units, and says so if that covers fewer. The job keeps its place, no other job loses a unit, and one Undo takes it back.
- Each rival shows its price, its units, whether money runs short, and the whole plan's cut, running cost and spending. **Choosing it gives exactly those figures, and never changes what a saved plan buys or any of its figures.** If another tab has changed them before this one has heard, nothing is chosen, and the page says so.
- A saved plan keeps which quotes it bought. Compare uses those, and Open chooses them again, while other jobs keep their choice. If it bought several that now share a job, only the first in its order counts, and it's marked as cut back until they're parted.
- **Suggest** tries the rivals too. A job in which it buys nothing keeps its choice. It searches among the chosen quotes first, so a rival never makes its answer worse, and a tie favors the present choice. **Put all the money back** keeps every choice.
- Removing a use lists and removes the rivals that work on it, and a change of unit converts them.
- If another tab has removed the job that a form names, the quote can't be saved until it's given another. A form keeps its job when another tab chooses a rival there, or the chosen quote leaves. If one edit gives a job's only quote both a new name and new terms, the form takes it for another job, and asks again. Moving a quote counts as editing it, so a form that's open for it elsewhere saves a new quote.
- An older project opens with each quote as its own job.

## A new price

These rules are for a chosen quote that's saved with a new price and stays in its job. If its price is left alone, it keeps its money, up to its full cost. Editing a rival moves no money.

- It keeps its units, or as many as there's now room for, and its money becomes just what they cost. So it has no leftover, and one that bought no units has no money.
- Money that it no longer needs becomes unassigned. Extra money comes from what's unassigned, and then from other measures' leftovers, last measure first, as for a slider.
- **A new price never changes what another job buys, and never makes its own job buy more units than it had.** That's on the sliders. A saved plan is still worked out at the current prices, so a higher one can cut back any of its later purchases, which Compare marks.
- If it buys any units, the page says how many it keeps, and what they now cost. One Undo takes back the edit and all the money that moved.
- The ticket didn't say what happens if that money isn't enough. The budget and the other jobs' units come first, so the price is saved, the quote keeps as many whole units as the money covers, and the page says that money ran short, even if it covers none. It takes no money for a unit that it can't buy.

## Nothing changes behind your back

- **Scrolling never changes the project.** A swipe that scrolls leaves the money, Undo and Redo as they were, wherever it starts, and so does a touch that stops the page gliding. A tap or a sideways drag on a slider moves money, as one step to undo.
- **What you did last is what counts.** A tap or a sideways drag on any slider is moving on within the page, as a mouse's press is. An entry that's waiting in the target, the budget or a money box is first saved, or refused with its usual message, and then the money moves, by the budget that's now in use. Each is one step to undo. A swipe that scrolls leaves the entry waiting, and you can go on typing. So does a finger that drags a job to another place, so a smaller budget that's saved afterward cuts back by the new order.
- A sum that a measure's box has refused is dropped, with its message, once that measure's own slider moves its money.
- **Looking at another tab or window changes nothing.** The target, the budget, a measure's money, a use's name and amount, and a fuel's factor and price save without a button: at Enter, or when you move on within the page. Until then an entry waits as it was typed, and the browser asks before the page is left.
- A refusal's message takes no room until the press that ended the entry is over, so that press still reaches its button.
- If one of those fields refuses an entry and the screen then changes, a message on the new screen names the field, says why, and gives the value that's still in use. It stays until it's dismissed, or that field takes another entry. There's such a message too if another tab takes a field away while its entry waits.
- **A number is saved in the unit that it was entered in, or the page says that it wasn't.** A switch's form keeps the units that it opened with. If its fuel has another when it's saved, nothing changes, the form closes, and the page says to open it again. That goes for a new quote, a rival and an edit, and other quotes' forms aren't affected.
  - A field that saves without a button drops an entry whose unit or currency has changed since it was begun, and gives the value that's in use.
  - A new use whose fuel's unit has changed since its amount was begun isn't added. The form stays, and a second press adds it in the new unit.
- **Undo and Redo never erase what another tab has saved.** In a lone tab, they work while storage is full. If another tab saves after this one has failed to, this one stores nothing more until it's reloaded, and goes on saying that its changes aren't being kept.

## What the brief left open

- A ton is a metric ton of CO₂e, and the target is a percentage cut from today. The starting factors and prices are rough, and come from no official table.
- A **use less** quote saves a percentage of what's left of one use, in proportion to the units bought. A **switch** replaces fuel up to its capacity and draws electricity in proportion, so on a dirty grid it can add carbon, and the chart steps up. A **clean supply** has no emissions, and its surplus earns nothing.
- Everything is balanced over a whole year. That flatters solar panels, whose summer power can't really run a heat pump in winter, so a clean supply's form says to enter only the output that you expect to use.
- Where two uses have one name, ignoring capitals, "Works on" gives each its fuel and yearly amount too.
- A measure's overlap is how much more it would cut if it were the only one.
- Energy is counted in whole units of its fuel. A saving is rounded down, and a draw up.
- Within a stage, measures act in the order shown, which you can drag to change.
- A slider takes unassigned money, then other measures' leftovers, and then stops. A smaller budget takes leftovers first, and then units from the last measures.
- The box beside a slider shows its sum without trailing zeros, and says what it accepts when it refuses one. If the measure can't have all of a typed sum, the page says how much it has.
- Each number field in a quote's form shows at least seven digits and its unit, even on a screen 360 px wide.
- Undo and Redo sit side by side at every width from 360 px. If they don't fit beside the other buttons, they go to the next line together.
- The running cost is the year's energy bills and upkeep. Payback divides what's spent by the fall in that cost, with no interest or inflation.
- A saved plan keeps the units that it buys and the order of those measures, so dragging never changes it. Compare works it out and lists it in that order, by your current figures. The stages always keep their sequence. If the plan no longer fits the budget or the quotes, it's paid for in its own order, shown cut back, and says so. A plan from an older version has the order in which its purchases were stored.
- **Open** restores a plan's order with its money, as one step to undo. Within each stage, its measures take the places that they now hold between them, and the others stay put. **Suggest** keeps the order shown.
- Choosing another unit for a fuel opens a form with the factor and the price for that unit. Nothing changes until it's saved, and one Undo takes it all back. Electricity is always in kWh.
  - Between therms and kWh (29.3071 to a therm), or gallons and liters (3.78541 to a US gallon), both start converted to the nearest fifth place. "Convert the amounts too" starts ticked, and converts that fuel's yearly uses, and what each switch on them replaces, to the nearest whole unit. Halves go up. If an amount would be outside its limits, the form names the first such use or quote, and nothing changes.
  - For any other pair, both must be filled in, and the amounts stay as entered.
  - If another tab has changed that fuel's unit, factor or price since the form opened, nothing is saved.
- Changing the currency converts nothing.
- If two tabs edit the same quote at once, the later save is added as a new quote. A quote or a use isn't removed if another tab has changed it since its dialog opened. If one removes a use while the other edits a quote for it, that quote can't be saved until it's given another. Undo reaches back 200 steps. Taking in another tab's change clears this one's undo history, and so does a reload. If two tabs save within a few milliseconds, one change may be lost.
- The browser asks before the page is left with a half-filled quote, new use or change of unit, or with changes that it couldn't store. Escape cancels a quote's form. A half-filled form is lost, with no question, when its screen goes, as on a visit to another screen or when another tab starts afresh.
- A browser that's killed may lose the last minute's changes.
- If the stored project can't be read, the page shows the example. From then on, the ⋯ menu can save the old text to a file.

## Stet's parts

The page uses the starter's look, extra/data_table, extra/sortable, extra/undo, uploads, icons, and the dialog, toasts, tabs, menus, tooltips and shortcuts widgets. The energy tables have ordinary fields in place of data_table's grid, so that each number shows its unit and can be seen to be editable. There's no part for charts, so the stepped chart is a styled list.
