# Reviews

## 2027-01-08, of 5e11102

I read all the rules and views, and tried these in Chromium:

- 240 random new prices, slides, budgets and choices of a rival, half of them with sums near the limits. After each, the page's saved project, cut and running cost matched the same rules run outside the browser. 500 random clicks and entries broke nothing.
- Numbers written in the American, German and Swedish ways. Each was read rightly or refused.
- A double click on Choose, a click elsewhere with an entry half made, and Ctrl+Z in an open form.
- A file opened twice, with a byte order mark, with odd names in it, and cut short.
- Two tabs, full storage, and a screen 360 px wide with long names.
- 107 jobs with 200 rivals and 32 saved plans. Suggest and Compare each took about a second or less.

I found two bugs, and none in the rules for a new price.

### Bugs

**1. After a save has failed, Undo erases another tab's saved work for good.**

- Input: open the example in tabs A and B. With storage full (`set_storage_full(true)`), press "Less for Insulation" in A, which warns that it isn't keeping changes. Free the storage. In B, save a plan as "Theirs", and see it under Compare. Go back to A, and press Undo.
- Right answer: "Theirs" is still saved. README.md says "A change in another tab clears this one's undo history", and B had stored the plan and said so.
- What happened: A's Undo was still enabled, and pressing it removed "Theirs" from B and from storage. Neither tab said anything, and A's warning went away. B's Undo and Redo were disabled, and neither Redo in A nor a reload brought the plan back. An ordinary change in A, in place of Undo, left B's work alone.

**2. The headline's percentage is sometimes 0.1 too high.** This is small, but it's the figure that's compared with the target.

- Input: in the example, set the money for Solar panels to 18700, and the target to 34.5.
- Right answer: "34.4% of today's 116.26 t". The cut is 40.05 t, which is 34.449%, both as shown and before it's rounded.
- What happened: "34.5% of today's 116.26 t", beside "0.06 t short" of a 34.5% target. With 2550 for Solar panels it shows 31.3% for 31.246%.

### For the owner to decide

README.md allows each of these, but they could hurt someone. I tried each, starting from the example.

- **Should correcting a mistyped price bring its units back?** Saving Insulation at 71000 takes it from 4 units to none, with a warning. Correcting that to 7100 leaves it at none, and the page says nothing. Only Undo or the slider brings them back.
- **Should a new price say when it cuts back a saved plan?** With LED lighting at 3500, "Solar first" goes from 120 solar panels to 116. That's marked only under Compare. The ticket leaves saved plans as they were, but also says that a new price never changes what another job buys.
- **Should a quote that two tabs edit become a rival, and not a second job?** Open Insulation's form in both, and save 7100 in each. The page says that the second was added as a new quote. "Cut the most carbon" then buys 2 units of one and 4 of the other, where the office has room for 4.
- **Should a quote's form be refused once another tab has changed its fuel's unit?** Open "Add a rival" on Heat pumps, change gas to kWh in another tab, and save. The 2250 therms are saved as 2250 kWh with no warning, so an identical rival shows a cut of 9.13 t in place of 41.62 t.
- **Should a file with no `rates` be refused?** With that part deleted by hand, it opens with the rough starting factors and no warning. Today's emissions go from 116.26 t to 109.26 t.
