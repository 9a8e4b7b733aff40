#!/usr/bin/env node
// Looks at another of the browser's tabs in the middle of an entry.
import assert from "node:assert/strict"
import { expect, fieldsWithoutButton, finish, test } from "./support/chromium.mjs"

const headline = tab => tab.texts(".headline dt + dd")

await test("half a budget isn't saved, and the whole one is one step to undo", async tab => {
  await tab.retype("Budget", "15")
  await tab.lookAway()
  await expect(tab.stored, null)
  await tab.comeBack()
  await tab.type("0000")
  await tab.enter()
  await expect(async () => (await tab.stored()).plan.budget, 150_000)
  await expect(() => tab.texts(".spending b"), ["$110,950 spent", "$39,050 unspent"])
  await expect(() => headline(tab), ["41.62 t", "4.88 t short", "$32,710"])
  await tab.click("Undo")
  await expect(() => tab.read("Budget", "value"), "120000")
  await expect(() => tab.read("Undo", "disabled"), true)
})

await test("a yearly use is saved whole by a click on Plan", async tab => {
  await tab.click("Energy")
  await tab.retype("Yearly use for Heating", "12")
  await tab.lookAway()
  await tab.comeBack()
  await tab.type("345")
  await tab.lookAway()
  await tab.comeBack()
  await tab.click("Plan")
  await expect(async () => (await tab.stored()).office.uses[0].amount, 12_345)
  await expect(() => headline(tab), ["49.75 t", "3.85 t short", "$35,831"])
  await expect(async () => (await tab.texts(".headline dd"))[1], "37.1% of today’s 133.99 t")
  await expect(async () => (await tab.texts(".spending b"))[0], "$110,950 spent")
})

for (const [screen, count] of [["Plan", 9], ["Energy", 16]]) {
  await test(`on ${screen}, every field waits where it was, and then saves it all`, async tab => {
    await tab.click(screen)
    await expect(async () => (await tab.run(fieldsWithoutButton)).length, count)
    for (const [at, label] of (await tab.run(fieldsWithoutButton)).entries()) {
      const before = await tab.stored()
      const focused = () => tab.run(`(it => [it.value, it.selectionStart, it.selectionEnd])(document.activeElement)`)
      await tab.retype(label, "1")
      for (const [keys, text] of [["", "1"], ["7", "17"]]) {
        await tab.type(keys)
        await tab.lookAway()
        await tab.comeBack()
        await expect(tab.stored, before)
        await expect(focused, [text, text.length, text.length])
      }

      await (at % 2 == 0 ? tab.enter() : tab.moveOn())
      await expect(() => tab.read("Undo", "disabled"), false)
      await expect(() => tab.read(label.startsWith("Name") ? "Name of 17" : label, "value"), "17")
      await tab.click("Undo")
      await expect(() => tab.read("Undo", "disabled"), true)
    }
  })
}

await test("a press on a slider saves the waiting entry, and then moves the money", async tab => {
  await tab.retype("Money for Insulation", "7000")
  await tab.lookAway()
  await tab.comeBack()
  await tab.click("Slide money to Insulation")
  await expect(() => tab.read("Money for Insulation", "value"), "14000")
  await tab.click("Undo")
  await expect(() => tab.read("Money for Insulation", "value"), "7000")
})

await test("the browser asks before the page is left, until the entry is saved", async tab => {
  for (const isSaved of [false, true]) {
    await tab.retype("Target cut", "25")
    await tab.lookAway()
    await tab.comeBack()
    if (isSaved) await tab.moveOn()
    assert.equal(await tab.reload(), !isSaved)
    await expect(() => tab.read("Target cut", "value"), isSaved ? "25" : "40")
  }
})

await test("an entry that's refused after a look away is explained", async tab => {
  await tab.retype("Budget", "90k")
  await tab.lookAway()
  await tab.comeBack()
  await tab.click("Compare")
  const message = async () => (await tab.texts("[data-kind=error]")).join()
  await expect(async () => /^Budget .* 2 decimal places.* still 120,000/.test(await message()), true)
})

await finish()
