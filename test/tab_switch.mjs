#!/usr/bin/env node
// Looks at another of the browser's tabs in the middle of an entry.
import { expect, finish, test } from "./support/chromium.mjs"

const headline = tab => tab.texts(".headline dt + dd")

await test("half a budget isn't saved, and the whole one is one step to undo", async tab => {
  await tab.retype("Budget", "15")
  await tab.lookAway()
  await expect(tab.stored, null)
  await tab.comeBack()
  await tab.type("0000")
  await tab.enter()
  await expect(async () => (await tab.stored()).plan.budget, 150_000)
  await expect(() => tab.texts(".spending b"), ["$110,950 spent", "$39,050 unspent"])
  await expect(() => headline(tab), ["41.62 t", "4.88 t short", "$32,710"])
  await tab.click("Undo")
  await expect(() => tab.read("Budget", "value"), "120000")
  await expect(() => tab.read("Undo", "disabled"), true)
})

await test("a yearly use is saved whole by a click on Plan", async tab => {
  await tab.click("Energy")
  await tab.retype("Yearly use for Heating", "12")
  await tab.lookAway()
  await tab.comeBack()
  await tab.type("345")
  await tab.lookAway()
  await tab.comeBack()
  await tab.click("Plan")
  await expect(async () => (await tab.stored()).office.uses[0].amount, 12_345)
  await expect(() => headline(tab), ["49.75 t", "3.85 t short", "$35,831"])
  await expect(async () => (await tab.texts(".headline dd"))[1], "37.1% of today’s 133.99 t")
  await expect(async () => (await tab.texts(".spending b"))[0], "$110,950 spent")
})

await finish()
