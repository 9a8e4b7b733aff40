#!/usr/bin/env node
// Holds a press that ends a bad entry. A page test can't, since it ends animations between steps.
import assert from "node:assert/strict"
import { expect, fieldsWithoutButton, finish, test } from "./support/chromium.mjs"

const places = `[...document.querySelectorAll("main :is(button, input, select)")]
  .map(it => it.getBoundingClientRect().y)`
const messagesShown = `[...document.querySelectorAll(".field-error")]
  .filter(it => it.offsetHeight > 10).length`

for (const [screen, count] of [["Plan", 9], ["Energy", 16]]) {
  await test(`on ${screen}, no refusal moves a control until the press is over`, async tab => {
    await tab.click(screen)
    await expect(async () => (await tab.run(fieldsWithoutButton)).length, count)

    // From the last, so that the messages push no field off the screen before its turn.
    for (const [refused, label] of (await tab.run(fieldsWithoutButton)).reverse().entries()) {
      await tab.retype(label, " ")
      const before = await tab.run(places)
      await tab.click(screen, async () => {
        for (let frames = 0; frames < 3; frames++) await tab.drawn()
        assert.deepEqual(await tab.run(places), before, `the message for ${label} moved a control`)
      })

      await expect(() => tab.run(messagesShown), refused + 1)
    }
  })
}

await finish()
