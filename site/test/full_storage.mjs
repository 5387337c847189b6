#!/usr/bin/env node
// A page test's full storage refuses every save. A browser's takes any that fits, so starting over
// or bringing back can fail halfway.
import assert from "node:assert/strict"
import { withChromium } from "./lib/chromium.mjs"

const firstName = ".singer .name"

function fillStorage() {
  localStorage.setItem("filler", "")
  for (let size = 1 << 22; size >= 1; size >>= 1) {
    try { localStorage.filler += "x".repeat(size) } catch {}
  }
}

async function choose(tab, item) {
  await tab.click("Start over")
  await tab.click(item)
}

async function showing(tab) {
  await tab.click("Today’s singers")
  return `${(await tab.texts(firstName))[0]}, ${await tab.texts(".showing h2")}`
}

async function startAgainAs(tab, name) {
  await choose(tab, "With my own choir")
  await tab.click("Today’s singers")
  await tab.type(firstName, name)
}

const zoe = "Zoe, G major", yan = "Yan, C major"

// Each starts from Zoe's service. It gives what's showing and what's in the copy afterwards.
const cases = [
  {
    attempt: tab => choose(tab, "With my own choir"),
    isRefused: true,
    shown: zoe,
  },
  {
    prepare: tab => choose(tab, "With my own choir"),
    attempt: tab => tab.click("Undo"),
    shown: zoe,
  },
  {
    prepare: tab => startAgainAs(tab, "Yan"),
    attempt: tab => choose(tab, "Bring back what I had"),
    shown: zoe,
    copy: yan,
  },
  {
    // Eva's service fits in place of Yan's, but the example doesn't fit in place of hers.
    prepare: async tab => { for (const name of ["Yan", "Eva"]) await startAgainAs(tab, name) },
    attempt: tab => choose(tab, "With the example"),
    isRefused: true,
    shown: "Eva, C major",
    copy: yan,
  },
]

await withChromium(async open => {
  for (const { prepare, attempt, isRefused = false, shown, copy } of cases) {
    const tab = await open()
    await tab.type(firstName, "Zoe")
    await tab.click("As written")
    await prepare?.(tab)
    await tab.run(fillStorage)
    await attempt(tab)
    assert.equal((await tab.texts(".toast")).some(it => it.includes("no room for a copy")), isRefused)
    assert.equal(await showing(tab), shown)

    await tab.run(() => localStorage.removeItem("filler"))
    await tab.reload()
    assert.equal(await showing(tab), shown)
    await tab.click("Start over")
    assert.equal((await tab.texts("[role=menuitem]")).length, copy ? 3 : 2)
    if (copy) {
      await tab.click("Bring back what I had")
      assert.equal(await showing(tab), copy)
    }

    await tab.close()
  }
})
