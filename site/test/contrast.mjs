#!/usr/bin/env node
// A contrast theme takes away the page's backgrounds and colors. This looks at the pixels that are left.
import assert from "node:assert/strict"
import { withChromium } from "./lib/chromium.mjs"

// Leaves the brightness of each of the window's pixels in the page, under this name.
async function photograph(tab, name) {
  await tab.drawn()
  const { data } = await tab.send("Page.captureScreenshot")
  await tab.run(async (name, png) => {
    const picture = await createImageBitmap(new Blob([Uint8Array.from(atob(png), it => it.charCodeAt(0))]))
    const pen = new OffscreenCanvas(picture.width, picture.height).getContext("2d")
    pen.drawImage(picture, 0, 0)
    const linear = value => (value /= 255) <= 0.04045 ? value / 12.92 : ((value + 0.055) / 1.055) ** 2.4
    window[name] = ({ x, y, width, height }) => {
      const { data } = pen.getImageData(Math.round(x), Math.round(y), Math.ceil(width), Math.ceil(height))
      return Array.from({ length: data.length / 4 }, (_, i) =>
        0.05 + 0.2126 * linear(data[4 * i]) + 0.7152 * linear(data[4 * i + 1]) + 0.0722 * linear(data[4 * i + 2]))
    }
  }, name, data)
}

// Each match has to stand out from what's behind it by 3 to 1, in 40 pixels or a tenth of its box.
async function expectDrawn(tab, selector, count) {
  const boxes = await tab.boxes(selector)
  if (count) assert.equal(boxes.length, count, selector)
  const setOpacity = to => tab.run((it, to) => document.querySelectorAll(it).forEach(found => { found.style.opacity = to }), selector, to)
  await setOpacity("0")
  await photograph(tab, "without")
  await setOpacity("")
  const faint = await tab.run(boxes => boxes.filter(box => {
    const behind = without(box)
    const standingOut = whole(box).filter((it, i) => Math.max(it / behind[i], behind[i] / it) >= 3)
    return standingOut.length < Math.min(behind.length / 10, 40)
  }), boxes)
  assert.equal(faint.length, 0, `${faint.length} of ${selector} can't be seen.`)
}

// Every piece of text needs 4.5 to 1, unless it's disabled or scrolled out of sight.
async function expectLegible(tab, selector) {
  const faint = await tab.run(selector => {
    const walker = document.createTreeWalker(document.querySelector(selector), NodeFilter.SHOW_TEXT)
    const faint = []
    while (walker.nextNode()) {
      const { data, parentElement } = walker.currentNode
      const range = new Range()
      range.selectNode(walker.currentNode)
      const box = range.getBoundingClientRect()
      const onTop = document.elementFromPoint(box.x + box.width / 2, box.y + box.height / 2)
      if (!data.trim() || !parentElement.contains(onTop) || parentElement.closest(":disabled")) continue
      const pixels = whole({ x: box.x, y: box.y + 2, width: box.width - 1, height: box.height - 4 }).sort((a, b) => a - b)
      if (pixels.at(-1) / pixels[0] < 4.5) faint.push(data)
    }

    return faint
  }, selector)
  assert.deepEqual(faint, [])
}

const theme = scheme => ({ "forced-colors": "active", "prefers-color-scheme": scheme, "prefers-reduced-motion": "reduce" })

// A selector for each kind of shape in the chart that's filled in when there's no theme. The
// white keys are what the black ones have to stand out from.
function shapes() {
  const filled = [...document.querySelectorAll(".lanes *, .keyboard :not(.white), .legend *")].filter(it => {
    const { backgroundColor, backgroundImage } = getComputedStyle(it)
    return backgroundImage != "none" || backgroundColor != "rgba(0, 0, 0, 0)"
  })

  const kindOf = it => it.localName == "i" ? "i" : `.${it.classList[0]}`
  return [...new Set(filled.map(it => `.${it.closest(".lanes, .keyboard, .legend").classList[0]} ${kindOf(it)}`))]
}

await withChromium(async open => {
  for (const scheme of ["light", "dark"]) {
    const tab = await open({ height: 1100, media: theme(scheme) })
    await tab.click("As written")
    await photograph(tab, "whole")
    await expectDrawn(tab, ".bar .fill", 4)
    await expectDrawn(tab, ".lane .reach", 4)
    await expectDrawn(tab, ".lane.voice-2 .missed", 1)
    await expectDrawn(tab, ".black", 25)
    await expectDrawn(tab, ":is([data-pitch='55'], [data-pitch='62'], [data-pitch='67'], [data-pitch='71']) i", 4)
    await expectDrawn(tab, ".legend :is(.swatch, i)", 6)
    await expectLegible(tab, ".shift[aria-pressed='true']")
    await tab.close()
  }

  // Nothing that's drawn or written is lost to a theme, whatever is chosen, open, hard or out of range.
  for (const [scheme, width] of [["light", 1280], ["dark", 1280], ["light", 390], ["dark", 390]]) {
    const tab = await open({ width, height: 3000, media: { "prefers-reduced-motion": "reduce" } })
    await tab.run(() => {
      const limit = document.querySelector("select:has([value='up_to_3'])")
      limit.value = "up_to_3"
      limit.dispatchEvent(new Event("change", { bubbles: true }))
    })
    await tab.click("Add a singer to Alto")
    await tab.click("Up a semitone")
    await tab.click("New piece")
    await tab.run(() => document.querySelector(".open").click())
    await tab.click("A♭ major, up 1 semitone, hard for the organist")
    const kinds = await tab.run(shapes)
    assert.ok(kinds.length >= 7, `${kinds}`)

    await tab.setMedia(theme(scheme))
    await photograph(tab, "whole")
    for (const kind of kinds) await expectDrawn(tab, kind)
    await expectLegible(tab, "body")
    for (const control of ["Best key", "Show F major, ranked 2"]) {
      await tab.click(control)
      await photograph(tab, "whole")
      await expectLegible(tab, "body")
    }

    await tab.close()
  }
})
