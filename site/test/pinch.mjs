#!/usr/bin/env node
// A page test can pinch, but can't tell whether the page zoomed.
import assert from "node:assert/strict"
import { withChromium } from "./lib/chromium.mjs"

await withChromium(async open => {
  for (const [place, dragFirst] of [[".verdict", 0], [".lanes", 0], [".lanes", 12], [".lanes", 40]]) {
    const tab = await open({ width: 390, isPhone: true })
    await tab.click("F major, down 2 semitones")
    const [{ y, height }] = await tab.boxes(place)

    async function touch(type, ...xs) {
      await tab.send("Input.dispatchTouchEvent", { type, touchPoints: xs.map((x, id) => ({ id, x, y: y + height / 2 })) })
      await tab.drawn()
    }

    await touch("touchStart", 170 - dragFirst)
    for (let left = dragFirst - 4; left >= 0; left -= 4) await touch("touchMove", 170 - left)
    await touch("touchStart", 170, 210)
    for (let spread = 5; spread <= 60; spread += 5) await touch("touchMove", 170 - spread, 210 + spread)
    await touch("touchEnd")

    const zoom = await tab.run(() => visualViewport.scale)
    assert.ok(zoom > 1.5, `A pinch on ${place}, after a drag of ${dragFirst} pixels, zoomed to ${zoom}.`)
    await tab.reload()
    assert.deepEqual(await tab.texts(".cue-sheet h2"), ["Cue sheet for F major"])
    await tab.close()
  }
})
