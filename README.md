# Emission Cut Planner

This planner is for an office manager who has a carbon target and one budget. You enter a year's energy use and your suppliers' quotes, and slide money among the improvements. Each one works only on the energy that the earlier ones leave, so insulation, heat pumps and solar panels never claim the same saving twice.

It's a web page with no server, and keeps your work in the browser. It's written in Stet, whose pages are experimental, and has only been tried in Chromium.

## Start it, and make a plan

With Stet and Node 22.15 or later, run this in the project's folder, and open the address that it prints:

    stet run --watch

The page opens on a made-up office that you can play with. This example makes a small plan from nothing.

1. Press **Start your own**. Under **Energy**, add a use called `Heating`, with the fuel `Natural gas` and a yearly use of `10000` therms. That comes to **53.00 t** and **$15,000** a year.
2. Under **Plan**, leave the target at 30% and the budget at $50,000. Add a quote under **Use less**. Name it `Insulation`, at `5000` a unit, with room for `4`, which together save `20` percent.
3. Add a quote under **Switch fuels**. Name it `Heat pumps`, at `12000` a unit, with room for `3`. One unit replaces up to `5000` therms, and draws `40000` kWh.
4. In the boxes beside the sliders, enter `20000` for Insulation and `30000` for Heat pumps. That buys four units of insulation and two pumps, and leaves **$6,000 unspent**, which is too little for a third pump.
5. The chart shows that insulation cuts **10.60 t**, and the pumps **23.20 t**. The pumps have **5.80 t lost to overlap**, since insulation has already saved some of the gas that they would replace.
6. Press **Save plan**, name it `Both`, and look under **Compare**. The plan cuts **33.80 t**, has **17.90 t to spare**, costs **$10,240** a year to run, and pays back in **9.2 years**.

For your own office, replace the emission factors and prices under Energy too. If you have several quotes for one job, **Add a rival** and **Choose** between them. **Suggest** searches for a good split of the budget. Changes can be undone, and the ⋯ menu saves everything to a file that you can open elsewhere.

## What's proved, and what's only tested

The arithmetic is proved, including the planner's promises about the budget, whole units and savings that add up. Below, each subject's rules are marked as proved or only tested. A proved rule holds for every office, quote and budget, whenever a calculation finishes. That calculations finish is only tested, on very large entries and random edits.

All that the page itself does is only tested. That includes calling the right rule, drawing and storing its answer, every message, Undo, two open tabs and a phone's screen. So are the total overlap, Compare's lists of purchases, and figures that a view works out for itself, such as how much of a measure isn't needed. The tests compare those, and the proved formulas, with answers that were worked out by hand. The short methods of project.stet, such as those that slide by id or rename a use, are also only tested to make the change that's asked for.

Touch is emulated in the tests, and a switch of tabs is tried in Chromium with no window. A touch that stops the page gliding has only been tried by hand, and a pen hasn't been tried.

## The rules

A **job** is one improvement, such as insulating, and may have several quotes. The chosen one is a **measure**, and the others are its **rivals**. A quote's **room** is the most units that can be bought. A measure's **leftover** is money on its slider that's too small for another unit. The three **stages** are using less, switching fuels and cleaning the supply.

### Money

These rules are proved:

- Spending never exceeds the budget. What's spent and what's unspent make up the budget, to the cent.
- A measure buys as many whole units as its money covers. Its leftover counts as unspent.
- A slider gets the sum that's asked for, as far as its room and the unspent money allow. It takes unassigned money, then other measures' leftovers, and then stops, so it never changes what another measure buys.
- A smaller budget takes back no more than it must: leftovers first, and then money from the last measures. If it covers what's spent, no unit is lost.

These are only tested:

- Whenever leftovers are taken, the last measure's go first. For a new price, that's compared with a plain model, after random edits.
- The box beside a slider shows its sum without trailing zeros. If the measure can't have all of a typed sum, the page says how much it has.

### Savings and figures

A ton is a metric ton of CO₂e, and the target is a percentage cut from today. The starting factors and prices are rough, and come from no official table. Everything is balanced over a whole year. That flatters solar panels, whose summer power can't really run a heat pump in winter, so a clean supply's form says to enter only the output that you expect to use.

These rules are proved:

- Each measure acts once. The stages act in sequence, and a stage's measures act in the order shown, which you can drag to change.
- A measure does just what its whole units are quoted to do, to the energy that earlier measures leave. Energy is counted in whole units of its fuel, with a saving rounded down and a draw up.
  - A **use less** quote saves a percentage of what's left of one use, in proportion to the units bought.
  - A **switch** replaces fuel up to its capacity, and draws electricity in proportion. On a dirty grid that can add carbon, and the chart steps up.
  - A **clean supply** has no emissions, and only counts against electricity that's still needed. Its surplus earns nothing.
- No energy is saved twice. For each use, what the measures save and what's left add up to today's use, and no measure takes more than is left.
- The measures' savings add up to the total cut. That's today's emissions less those of the energy that's left, by your own factors, and is never more than the office emits.
- The chart's steps are the plan's own, and lead without a gap from today's emissions to what remains. They still add up once they're rounded, which moves each by less than 0.01 t.
- The headline's percentage is the tons that are cut or added, divided by today's, to the nearest tenth. Both are taken as they're shown, and an exact half goes up. It's 0% if today's are shown as 0.00 t.
- A measure's overlap is how much more it would cut if it were the only one. That and the target are right to the nearest 0.01 t.
- The running cost is the year's energy bills and upkeep. That and each cost per ton are right to the nearest whole unit of money.
- Payback divides what's spent by the fall in running cost, to the nearest tenth of a year, with no interest or inflation.

### Jobs and rivals

These rules are proved:

- Every job has exactly one chosen quote, so no plan buys from two quotes of one job. A job's quotes share a stage, but may differ in all else.
- **Choose** frees the job's money, and buys the same share of the job from the rival: the units bought, times the rival's room, divided by the old room, rounded up. It takes money as a slider does, but only for whole units. The job keeps its place, and no other job loses a unit.
- Choosing gives exactly the units, cut, running cost and spending that were worked out to show beside the rival. It's refused only if those are out of date.

These are only tested:

- A job has one row, slider, place and step, under its chosen quote's name. Its rivals are listed in that row, oldest first, by when each was first entered.
- Each rival shows its price, its units, whether money runs short, and the whole plan's figures. The page says so if a choice runs short of money, or is refused because another tab has changed those figures.
- **Add a rival** opens a form that's filled in from the chosen quote, but for its name. Every quote's form has **Same job as**, which offers the stage's jobs that have another quote, and starts at the quote's own.

### Changing quotes and uses

These rules are about the plan on the sliders, and are proved:

- Saving a quote never changes what another job buys, and never makes any job buy more units than it had. Editing a rival moves no money.
- At the same price, a measure that stays in its job keeps its money, up to the cost of all its units.
- At a new price, it keeps its units, and has just the money for them, so one that bought none has no money. What it no longer needs becomes unassigned, and what it lacks is taken as a slider would take it. If room or money runs short, the price is still saved, and it keeps as many whole units as those allow.
- A quote that moves gives back its money. It becomes a rival, or a job of its own at the end of its stage.
- If a chosen quote is removed, its oldest rival is chosen, with no money. A job with no quote goes.
- Removing a use removes just the quotes that work on it, chosen or not.
- Adding, editing, removing or dragging a quote leaves the other measures their quotes and their money, except for the leftovers that a new price takes. Adding, removing or dragging keeps their order too.
- Saving or removing a quote, or removing a use, loses only what its dialog showed. So if another tab has changed, moved or removed it meanwhile, nothing is removed, and a quote that you save is added as a new one.

These are only tested:

- A quote that you save stays in its job, or moves to the one that you picked. An edit or a move keeps the other jobs in order, and a chosen quote that moves leaves its job to its oldest rival, with no money.
- If a measure had any units, a new price says how many it keeps and what they now cost. It says so if money ran short, even if that leaves none.
- Removing a use first lists the quotes that will go with it.
- Where two uses have one name, ignoring capitals, "Works on" gives each its fuel and yearly amount too.
- If another tab removes the use or the job that a form names, its quote can't be saved until it's given another. A form keeps its job when another tab chooses a rival there, or the chosen quote leaves. But if one edit gives a job's only quote both a new name and new terms, the form takes it for another job, and asks again.

### Saved plans

These rules are proved:

- Saving a plan keeps which quotes it buys, how many units of each, and their order. It replaces a plan of the same name, ignoring capitals, and changes no other. Deleting a plan leaves the rest.
- A saved plan is worked out at your current figures and prices, and is paid for in its own order, stage by stage. It never comes back with more units, and comes back unit for unit if it still fits.
- A measure gets fewer units only for lack of room, or of money once the earlier ones are paid for. So one higher price can cut back any of a plan's later purchases. A plan is marked as cut back exactly when it buys less than was saved.
- **Open** chooses the quotes that the plan bought. If several of those now share a job, only the first in its order counts, until they're parted. Within each stage, its measures take the places that they now hold between them. A job in which it bought nothing keeps its chosen quote and its place, and has no money.
- Compare has each plan's own cut, distance from the target, running cost, spending and payback, and opening a plan gives those very figures.
- Dragging a measure or choosing a rival never changes a saved plan's purchases, their order, its figures or whether it's cut back.

It's only tested that Compare lists a plan's purchases in their own order.

### Suggest

These rules are proved:

- A suggestion keeps the budget, and each job's quotes and place. It's never worse for your aim than the plan that it started from.
- If the target is already met, "Meet the target for less" stays on target and spends no more.
- The sliders get the units that were found. A job in which nothing is bought keeps its chosen quote, so **Put all the money back** keeps every choice.

These are only tested:

- Suggest tries the rivals too. It searches among the chosen quotes first, so a rival never makes its answer worse, and a tie favors the present choice.
- Suggest is compared with an exhaustive search, and can miss the best plan. Over 150 variations of the made-up office, it missed the biggest cut in 11, by 1.7% at most. With three rivals added, over 51 budgets, it missed in 10, by 3.2% at most.
- "Meet the target for less" can miss by far more. It missed the cheapest plan in 4 of 82 budgets and targets, by 8.9% at most. With one large quote added, it has been seen to spend $100,000 where $67,000 would do.

### Units

These rules are proved:

- A change of a fuel's unit happens whole or not at all. It's refused exactly when a converted amount would be outside its limits, or the fuel's unit, factor or price has changed since the form opened. Electricity is always in kWh.
- It changes no other fuel, no money on a slider, no quote's price or room, and no saved plan's list of purchases.
- A fuel's yearly uses, and what each switch on them replaces, are converted to the nearest whole unit, for rivals too. A factor or a price is converted to five decimal places. Halves go up.
- A switch isn't saved if its fuel has another unit than it was entered in. No other quote is refused for that, and a switch only is if its own fuel's unit, or its use's fuel, has changed.

These are only tested:

- Choosing another unit opens a form with the factor and the price for that unit, and nothing changes until that's saved. If an amount would be outside its limits, the form names the first such use or quote.
- Between therms and kWh (29.3071 to a therm), or gallons and liters (3.78541 to a US gallon), the factor and the price start converted, and "Convert the amounts too" starts ticked. For any other pair, both must be filled in, and the amounts stay as entered.
- Changing the currency converts nothing.
- A number is saved in the unit that it was entered in, or the page says that it wasn't.
  - A switch's form keeps the units that it opened with. If it's refused, it closes, and the page says to open it again.
  - A field with no button drops an entry whose unit or currency has changed since it was begun, and gives the value that's in use.
  - A new use isn't added if its fuel's unit has changed since its amount was begun. The form stays, and a second press adds it in the new unit.

### Typing and touch

These rules are only tested:

- The target, the budget, a measure's money, a use's name and amount, and a fuel's factor and price have no button. They save at Enter, or when you move on within the page. Until then an entry waits as it was typed, even while you look at another tab or window.
- A tap, a sideways drag or a mouse's press on a slider is moving on. A waiting entry is first saved or refused, and then the money moves, by the budget that's now in use.
- A swipe that scrolls changes nothing, wherever it starts, and nor does a touch that stops the page gliding. The money, Undo and Redo stay as they were, and you can go on typing a waiting entry.
- A finger that drags a job to another place leaves an entry waiting too. So a smaller budget that's then saved cuts back by the new order.
- Each number and name is checked against its limits, and a field that refuses one says what it accepts. That message takes no room until the press that ended the entry is over, so the press still reaches its button.
- A refused sum is dropped, with its message, once its own slider moves.
- If the screen changes while a field with no button has a refused entry, a message names the field, says why, and gives the value that's still in use. It stays until it's dismissed, or that field takes another entry. There's such a message too if another tab takes a field away while its entry waits.
- The browser asks before the page is left with an unsaved entry, or a half-filled quote, new use or change of unit. But a half-filled form is lost with no question when its screen goes, as on a visit to another screen or when another tab starts afresh. Escape cancels a quote's form.
- On screens from 360 px wide, each number field in a quote's form shows at least seven digits and its unit. Undo and Redo sit side by side, and go to the next line together if they don't fit.

### Undo and other tabs

These rules are only tested:

- Undo reaches back 200 steps. Each entry, tap, drag, edit, choice, suggestion, opened plan or change of unit is one step, with all the money that it moved.
- Undo and Redo never erase what another tab has saved. Taking in another tab's change clears this one's history, and so does a reload.
- While storage is full, the page says that its changes aren't being kept, and the browser asks before it's left. In a lone tab, Undo and Redo still work. If another tab saves after this one has failed to, this one stores nothing more until it's reloaded, and goes on saying so.

If two tabs save within a few milliseconds, one change may be lost. A browser that's killed may lose the last minute's changes.

### Files and stored text

A file or the browser's stored text is checked each time that it's read. It's refused for any of these reasons:

- It has a name that the planner doesn't know, at any depth, or gives one twice.
- It has a value outside its limits, is over budget, or measures electricity in another unit than kWh.
- It repeats an id, or has one that wasn't given out.
- It has measures out of sequence, a quote for a missing use, two orders for one measure, or a job that mixes stages or hasn't exactly one chosen quote.

It's proved that no change can make a project whose values break those checks. That an unknown name is refused is only tested, as are these rules:

- A project reads back as it was written, and what an older version of the page saved still opens. A quote that was saved without a job is a job of its own, and a saved plan has the order in which its purchases were stored.
- If the stored project can't be read, the page shows the made-up office. From then on, the ⋯ menu can save the old text to a file.

Other edits by hand are accepted, even if the page wouldn't make them. A part that has a default, such as `rates`, is read as that default if it's left out. If two plans have one name, saving under it replaces the first. A `next_id` at the very top of Int's range makes adding anything fail, and loses nothing.

Damaged text that an older version accepted may be refused, even if it's already stored. A version without rivals refuses a project that has them, and may refuse one that once had them.

## Working on it

    stet test           # runs the tests, some of them in Chromium
    stet test --scripts # also drives Chromium's own tabs and mouse, by the scripts in test/
    stet prove          # proves the claims
    stet release        # writes the site to site/dist

The code is in site/src:

- rules/ has the arithmetic and its claims, which are all that's proved. project.stet is the whole project, and plan.stet is the budget and its quotes, with a part for each subject in plan/. The budget rules are in plan/money.stet. Every lemma is in rules/proofs/, under its module's name.
- state.stet stores the project, and keeps its history.
- views/ draws it. entry.stet has the life of a typed entry, and gesture.stet the life of a touch on a slider. The page tests share views/helpers.tests, and views/readme.tests follows the example above.

The page uses Stet's own look, extra/data_table, extra/sortable, extra/undo, uploads, icons, and the dialog, toasts, tabs, menus, tooltips and shortcuts widgets. The energy tables have ordinary fields in place of data_table's grid, so that each number shows its unit and can be seen to be editable. There's no part for charts, so the stepped chart is a styled list.
