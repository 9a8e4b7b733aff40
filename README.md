# Emission Cut Planner

A web page that divides one budget among overlapping carbon measures, so that insulation, heat pumps and solar panels never claim the same saving twice. It has no server, and keeps your work in the browser. It's written in Stet, whose pages are experimental, and has only been tried in Chromium.

It opens on a made-up office. Play with that, or press **Start your own**.

1. Under **Energy**, enter a year's fuel and electricity by what it's used for, with your own emission factors and prices.
2. Under **Plan**, set the target and the budget, add your quotes, and slide money among them. The stepped chart shows what each measure still cuts after those before it. **Suggest** searches for a good split.
3. **Save plan**, and see your plans under **Compare**, by tons cut, running cost and distance from the target.

Changes can be undone, and everything can be saved to a file and opened elsewhere.

    stet run --watch    # serves the page, and needs Node 22.15 or later
    stet test           # runs the tests, some of them in Chromium
    stet prove          # proves the claims
    stet release        # writes the site to site/dist

site/src/rules has the arithmetic and its claims, site/src/state.stet has the saved project and its history, and site/src/views draws them.

## What's proved

These hold for every office, quote and budget, whenever a calculation finishes.

| Rule | File in site/src/rules |
|-|-|
| Spending never exceeds the budget. What's spent and what's unspent make up the budget, to the cent. | plan.stet |
| A measure buys as many whole units as its money covers. The rest is less than one unit's price, and counts as unspent. | quote.stet, plan.stet |
| Sliding one measure never changes what another buys. Nor does a new budget, if it covers what's spent. | plan.stet |
| Each measure acts once, in sequence: using less, then switching fuels, then cleaning the supply. One that buys no unit saves nothing. | plan.stet, sequence.stet |
| No energy is saved twice. For each use, what the measures save and what's left add up to today's use, and no measure takes more than is left. Clean power only counts against electricity that's still needed. | sequence.stet |
| The measures' savings add up to the total cut, which is today's emissions less those of the energy that's left. | sequence.stet |
| They still add up once they're rounded for showing, and rounding moves each by less than 0.01 t. | report.stet |

## What's only tested

- How much each measure saves within those limits, and the target, the overlap, the running cost and the payback. These are compared with answers that were worked out by hand.
- That a calculation always finishes, which is tried on very large entries and on random edits.
- Saving, opening and comparing plans. A file or a browser's saved text is checked against the budget's rules each time that it's read.
- Suggestions. They keep the rules above, as any plan does, but the search may miss the best plan. In the tests it matches an exhaustive search.
- Everything that the page draws and does, with undo, two open tabs and a phone's screen.

## What the brief left open

- A ton is a metric ton of CO₂e, and the target is a percentage cut from today. The starting factors and prices are rough, and come from no official table.
- A **use less** quote saves a percentage of what's left of one use, in proportion to the units bought. A **switch** replaces fuel up to its capacity and draws electricity in proportion, so on a dirty grid it can add carbon, and the chart steps up. A **clean supply** has no emissions, and its surplus earns nothing.
- Everything is balanced over a whole year. That flatters solar panels, whose summer power can't really run a heat pump in winter, so enter the output that you expect to use.
- Energy is counted in whole units of its fuel. A saving is rounded down, and a draw up.
- Within a stage, measures act in the order shown, which you can drag to change.
- A slider takes unassigned money, then other measures' leftovers, and then stops. A smaller budget takes leftovers first, and then units from the last measures.
- The running cost is the year's energy bills and upkeep. Payback divides what's spent by the fall in that cost, with no interest or inflation.
- A saved plan keeps the units that it buys, and is judged by your current figures. If it no longer fits the budget or the quotes, it's shown cut back, and says so.
- Changing a unit or the currency converts nothing.
- If two tabs edit the same quote at once, the later save wins. A change in another tab clears this one's undo history, and so does a reload.

## Stet's parts

The page uses the starter's look, extra/data_table, extra/sortable, extra/undo, uploads, icons, and the dialog, toasts, tabs, menus, tooltips and shortcuts widgets. The energy tables have ordinary fields in place of data_table's grid, so that each number shows its unit and can be seen to be editable. There's no part for charts, so the stepped chart is a styled list.
