#!/usr/bin/env node
// Real tabs that save at the same time. Each case is tried as often as the argument says, or twice.
import assert from "node:assert/strict"
import { readFileSync } from "node:fs"
import { setTimeout as sleep } from "node:timers/promises"
import { launch, serve } from "./support/chromium.mjs"

const tries = Number(process.argv[2] ?? 2)
const site = await serve(process.env.SITE)
const links = readFileSync(new URL("support/kiosk_links.txt", import.meta.url), "utf8").split("\n")

const caption = async tab => (await tab.texts(".caption :is(h2, .count)")).join(": ")
const notices = tab => tab.texts("aside [role=alert], .toast")

// Gives the other tabs time to overwrite what this one has saved, if they're going to.
const settle = () => sleep(500)

// With no number, this opens the page without a link.
async function open(tab, number) {
  await tab.visit(site.url + (number ? links[number - 1] : "/"))
  await tab.until("document.querySelector('.caption') && !location.hash")
  return tab
}

async function open_together(new_tab, numbers, gap = 0) {
  const tabs = await Promise.all(numbers.map(new_tab))
  await Promise.all(tabs.map((tab, i) => sleep(i * gap).then(() => open(tab, numbers[i]))))
  await settle()
  return tabs
}

async function in_catalog(tab, css) {
  await tab.click("Catalog")
  await tab.until("document.querySelector('.listing')")
  const found = await tab.texts(css)
  await tab.click("Close")
  return found
}

async function lay_in_shed(tab, [row, from, to]) {
  const wall = await tab.run("document.querySelector('.pad').getBoundingClientRect().toJSON()")
  const at = column => [wall.x + (column + 0.5) * wall.width / 6, wall.y + (row + 0.5) * wall.height / 4]
  await tab.mouse("mousePressed", ...at(from))
  await tab.mouse("mouseMoved", ...at(to))
  await tab.mouse("mouseReleased", ...at(to))
}

async function all_arrive(new_tab, numbers, gap) {
  const tabs = await open_together(new_tab, numbers, gap)
  for (const [i, tab] of tabs.entries()) {
    assert.equal(await caption(tab), `Kiosk ${numbers[i]}: 1 of 8 bricks laid`)
    assert.deepEqual(await notices(tab), [])
  }

  const listed = await in_catalog(await open(await new_tab()), ".friends b")
  assert.deepEqual(listed.sort(), numbers.map(number => `Kiosk ${number}`))
}

const cases = {
  "three links at once": new_tab => all_arrive(new_tab, [1, 2, 3]),

  async "two links a second apart, with a slow download"(new_tab) {
    site.script_delay = 2000
    await all_arrive(new_tab, [1, 2], 1000).finally(() => site.script_delay = 0)
  },

  async "the last brick as a link opens"(new_tab, attempt) {
    const [mason, other] = [await open(await new_tab()), await new_tab()]
    for (const brick of [[0, 2, 5], [1, 3, 5], [1, 0, 2], [0, 0, 1], [3, 1, 4], [3, 0, 0], [2, 0, 1]]) {
      await lay_in_shed(mason, brick)
    }

    const delay = 500 * attempt / tries
    await Promise.all([open(other, 1), sleep(delay).then(() => lay_in_shed(mason, [2, 3, 4]))])
    await settle()
    assert.equal(await caption(mason), "The Potting Shed: 8 of 8 bricks laid")
    assert.equal(await caption(other), "Kiosk 1: 1 of 8 bricks laid")
    for (const tab of [mason, other]) await tab.reload()
    assert.equal(await caption(other), "Kiosk 1: 1 of 8 bricks laid")
    assert.deepEqual(await in_catalog(mason, ".listing:has(.built):has(.finished) b"), ["The Potting Shed"])
  },

  async "three links for the last place"(new_tab) {
    const first = await new_tab()
    for (let number = 1; number <= 19; number++) {
      await open(first, number)
      await first.until(`document.querySelector('h2').textContent === "Kiosk ${number}"`)
      for (const button of ["Hint", "Show me", "Mark it"]) await first.click(button)
    }

    const bricks = (await in_catalog(first, ".friends .brick")).length
    const arrived = []
    for (const [i, tab] of (await open_together(new_tab, [20, 21, 22])).entries()) {
      const is_shown = (await caption(tab)).startsWith(`Kiosk ${20 + i}:`)
      assert.match((await notices(tab)).join(), is_shown ? /^$/ : /only room for 20/)
      if (is_shown) arrived.push(`Kiosk ${20 + i}`)
    }

    const [late] = await open_together(new_tab, [23])
    assert.match((await notices(late)).join(), /only room for 20/)
    assert.notDeepEqual(arrived, [])
    assert.deepEqual((await in_catalog(late, ".friends b")).slice(19).sort(), arrived)
    assert.equal((await in_catalog(late, ".gift:nth-child(-n+19) .brick")).length, bricks)
  },
}

const chromium = launch()
for (const [name, run] of Object.entries(cases)) {
  let passes = 0
  for (let attempt = 0; attempt < tries; attempt++) {
    await chromium.afresh(new_tab => run(new_tab, attempt)).then(() => passes++, error => {
      console.error(`${name}: ${error.message}`)
      process.exitCode = 1
    })
  }

  console.log(`${name}: ${passes} of ${tries}`)
}

await chromium.quit()
