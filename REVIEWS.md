# Reviews

## 2027-01-08, of 5e11102

I read all the rules and views, and tried these in Chromium:

- 240 random new prices, slides, budgets and choices of a rival, half of them with sums near the limits. After each, the page's saved project, cut and running cost matched the same rules run outside the browser. 500 random clicks and entries broke nothing.
- Numbers written in the American, German and Swedish ways. Each was read rightly or refused.
- A double click on Choose, a click elsewhere with an entry half made, and Ctrl+Z in an open form.
- A file opened twice, with a byte order mark, with odd names in it, and cut short.
- Two tabs, full storage, and a screen 360 px wide with long names.
- 107 jobs with 200 rivals and 32 saved plans. Suggest and Compare each took about a second or less.

I found two bugs, and none in the rules for a new price.

### Bugs

**1. After a save has failed, Undo erases another tab's saved work for good.**

- Input: open the example in tabs A and B. With storage full (`set_storage_full(true)`), press "Less for Insulation" in A, which warns that it isn't keeping changes. Free the storage. In B, save a plan as "Theirs", and see it under Compare. Go back to A, and press Undo.
- Right answer: "Theirs" is still saved. README.md says "A change in another tab clears this one's undo history", and B had stored the plan and said so.
- What happened: A's Undo was still enabled, and pressing it removed "Theirs" from B and from storage. Neither tab said anything, and A's warning went away. B's Undo and Redo were disabled, and neither Redo in A nor a reload brought the plan back. An ordinary change in A, in place of Undo, left B's work alone.

**2. The headline's percentage is sometimes 0.1 too high.** This is small, but it's the figure that's compared with the target.

- Input: in the example, set the money for Solar panels to 18700, and the target to 34.5.
- Right answer: "34.4% of today's 116.26 t". The cut is 40.05 t, which is 34.449%, both as shown and before it's rounded.
- What happened: "34.5% of today's 116.26 t", beside "0.06 t short" of a 34.5% target. With 2550 for Solar panels it shows 31.3% for 31.246%.

### For the owner to decide

README.md allows each of these, but they could hurt someone. I tried each, starting from the example.

- **Should correcting a mistyped price bring its units back?** Saving Insulation at 71000 takes it from 4 units to none, with a warning. Correcting that to 7100 leaves it at none, and the page says nothing. Only Undo or the slider brings them back.
- **Should a new price say when it cuts back a saved plan?** With LED lighting at 3500, "Solar first" goes from 120 solar panels to 116. That's marked only under Compare. The ticket leaves saved plans as they were, but also says that a new price never changes what another job buys.
- **Should a quote that two tabs edit become a rival, and not a second job?** Open Insulation's form in both, and save 7100 in each. The page says that the second was added as a new quote. "Cut the most carbon" then buys 2 units of one and 4 of the other, where the office has room for 4.
- **Should a quote's form be refused once another tab has changed its fuel's unit?** Open "Add a rival" on Heat pumps, change gas to kWh in another tab, and save. The 2250 therms are saved as 2250 kWh with no warning, so an identical rival shows a cut of 9.13 t in place of 41.62 t.
- **Should a file with no `rates` be refused?** With that part deleted by hand, it opens with the rough starting factors and no warning. Today's emissions go from 116.26 t to 109.26 t.

## 2027-01-08, of f6d37d6

The code is as it was for the review above, so its two bugs are still open. I looked where it didn't, on the released site in Chromium:

- 400 random projects, with amounts from the smallest to the largest allowed. The headline's tons and cost, each step, overlap, cost per ton and ledger entry, and the payback all matched a separate model in exact arithmetic. I stored and reloaded 100 of them, and they came back the same.
- "Meet the target for less" and "Lower the running cost", against an exhaustive search of the example.
- An emulated touch screen, and the keyboard on sliders and for reordering. I had no real phone.
- Entries that are refused, or interrupted by another screen or another tab.
- Plan names that differ in spaces or capitals, sorting in Compare, seven currencies, and a chart of ten measures on a dirty grid.
- Double clicks on Save quote, Remove quote, Open and Delete. The Back button after another tab has saved, storage that's blocked, and unreadable text in full storage.

I found three bugs. All are in taking input, and none is in the arithmetic.

### Bugs

**1. A refused entry is dropped without a word if the next click is on another screen.**

- Input: in the example, under Energy, type 0.207074 as Electricity's factor, and click Plan without pressing Enter.
- Right answer: she's told that the factor wasn't taken, and why, as she is after Enter. A good entry is saved by the same steps, so she has every reason to think that this one was.
- What happened: the message showed only while the mouse button was down. Plan opened with no warning, and used the old 0.35, to give "4.88 t short". With 0.20707 it gives "5.60 t to spare". Back under Energy, the field had 0.35 and no message. The same happens to 12000.5 as Heating's yearly use, and to 90k as the Budget before a click on Compare.

**2. On a touch screen, scrolling the page moves money.**

- Input: open the example at 390 × 800 with a touch screen. Put a finger on the middle of Insulation's track, far from its thumb, and swipe straight up to scroll. In a test, that's `finger_down("Slide money to Insulation", 116.0, 15.0)`, a `finger_move` to (116.0, -150.0), and `finger_up()`.
- Right answer: the page scrolls, and Insulation keeps its $28,000 and 4 units. She only scrolled, and on a phone she has to, to reach the chart or Save plan.
- What happened: the page scrolled, and Insulation fell to $14,000 and 2 units, and the cut from 41.62 t to 36.96 t. (The test's steps land on $13,900 and 1 unit.) That was stored, with no message. Undo takes it back if she notices before a reload. Of 34 swipes that began 10 px apart down the middle of the list, 11 changed the plan.

**3. Looking at another tab halfway through a number loses the digits typed so far.**

- Input: in the example, under Energy, clear Heating's yearly use and type 12. Switch to another browser tab, as if to read a bill, and come back. Type 345, and press Enter.
- Right answer: 12345 therms, and 133.99 t today. Those are the keys that she pressed, and "Its yearly use" and a quote's price both give 12345 by the same steps.
- What happened: on her return the 12 was selected, so the next key replaced it. 345 therms was saved with no warning, and today became 70.39 t. A factor, the Budget and a measure's money box lose their digits too. In Budget, typing 15 and then 0000 left a budget of 0, and no money on any measure.

### For the owner to decide

I tried each of these, starting from the example.

- **Is Suggest still good enough, if it can miss by half?** README.md's worst miss is 3.2%, for the biggest cut. Set the target to 30, and add a clean supply with room for 1 at $100,000, supplying 100000 kWh. Press "Put all the money back", and then "Meet the target for less". It spends $100,000 on that one quote, and asking again doesn't help. From the example's own sliders it meets the same target for $67,000. Without that quote, it missed the cheapest plan in 4 of 82 budgets and targets, by 8.9% at most.
- **Should a half-typed Budget count when she only looks at another tab?** README.md saves a field when the focus leaves it. So typing 15, on the way to 150000, and switching tabs takes every unit off the sliders. A larger budget doesn't bring them back, though Undo does.
- **Should a half-filled form outlast a change of screen?** The browser asks before the page is left with one. But a half-filled new use is lost without a question on a visit to Plan. An open quote's form is lost too, when another tab presses "Start your own".
- **Should Undo reach further back than 200 steps, or say that it doesn't?** README.md gives no limit, and each arrow key on a slider is a step. After I deleted "Solar first" and pressed the arrows 210 times, Undo could no longer bring it back.
