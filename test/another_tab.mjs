#!/usr/bin/env node
// A look at another tab never changes what the seller ends up entering.
import assert from "node:assert/strict"
import { after, test } from "node:test"
import { Tab, quit } from "./chromium.mjs"

after(quit)
const spreadsheet = await Tab.openBlank()

const first = await Tab.open()
await first.click("button", "Start over")
await first.click("[role=menuitem]", "A T-shirt")
const shirt = await first.draft()
await first.close()

async function lookAway(tab) {
  await tab.goBehind(spreadsheet)
  await tab.comeBack()
}

// Loading a tab again is quicker than opening one.
const spare = []

async function openAt(step) {
  const tab = spare.pop() ?? await Tab.open(shirt)
  if (step !== "Options") await tab.click(".step-name", step)
  return tab
}

// What's typed next replaces the field's text.
async function select(tab, label) {
  await tab.click(`input[aria-label="${label}"]`)
  await tab.read(`document.activeElement.select()`)
}

async function openAtMYellow() {
  const tab = await openAt("Variants")
  await tab.click("tr:has([aria-label='Select M · Yellow']) .price")
  return tab
}

// The text of the price that's given for just these choices.
function priceFor(saved, ...names) {
  const { options, answers } = JSON.parse(saved)
  const scope = options.choices.filter(it => names.includes(it.name)).map(it => it.id)
  return answers.all.find(it => it.field === "price" && `${it.scope}` === `${scope}`)?.text
}

// Closes the tab, and returns the draft that the page then opens with.
async function draftAfterClosing(tab) {
  await tab.close()
  const reopened = await Tab.open()
  const saved = await reopened.draft()
  await reopened.close()
  return saved
}

test("an entry in the grid carries on after a look at another tab, and so does the next", async () => {
  const tab = await openAtMYellow()
  await tab.press(..."64")
  await lookAway(tab)
  await tab.press(...",90", "Enter", ..."65,90", "Enter")
  const saved = await draftAfterClosing(tab)
  assert.equal(priceFor(saved, "M", "Yellow"), "R$ 64,90")
  assert.equal(priceFor(saved, "M", "Green"), "R$ 65,90")
})

test("an answer carries on after a look at another tab", async () => {
  const tab = await openAt("Answers")
  await select(tab, "Price for GG")
  await tab.press(..."74")
  await lookAway(tab)
  await tab.press(...",90", "Enter")
  assert.equal(priceFor(await draftAfterClosing(tab), "GG"), "R$ 74,90")
})

test("a new choice's name carries on after a look at another tab", async () => {
  const tab = await openAt("Options")
  await select(tab, "New Color choices")
  await tab.press(..."Azul ")
  await lookAway(tab)
  await tab.press(..."marinho", "Enter")
  const names = JSON.parse(await draftAfterClosing(tab)).options.choices.map(it => it.name)
  assert.deepEqual(names.slice(4), ["Yellow", "Green", "Navy", "Azul marinho"])
})

test("an entry is saved if the page is closed from another tab", async () => {
  const tab = await openAtMYellow()
  await tab.press(..."64")
  await tab.goBehind(spreadsheet)
  assert.equal(priceFor(await draftAfterClosing(tab), "M", "Yellow"), "R$ 64,00")
})

// Tabbing in from the address bar does this.
test("an entry is saved if its field is left before the page gets the focus back", async () => {
  const tab = await openAt("Answers")
  await select(tab, "Price for GG")
  await tab.press(..."74")
  await tab.goBehind(spreadsheet)
  await tab.read(`document.querySelector("h1").focus()`)
  await tab.comeBack()
  assert.equal(priceFor(await draftAfterClosing(tab), "GG"), "R$ 74,00")
})

// Each of these puts the caret in one kind of field. The last has a button of its own.
const fields = {
  title: ["Options", tab => tab.click("input[placeholder^='As a buyer']")],
  option: ["Options", tab => select(tab, "Rename option Color")],
  choice: ["Options", tab => select(tab, "Rename Navy")],
  "new choice": ["Options", tab => select(tab, "New Size choices")],
  answer: ["Answers", tab => select(tab, "Price for GG")],
  cell: ["Variants", tab => tab.click("td .price")],
  sheet: ["Options", async tab => { await tab.click(".tile"); await select(tab, "Price for P · Yellow") }],
  "new option": ["Options", tab => select(tab, "New option")],
}

// A "|" is a look at another tab. The browser's own `change` is only sent for text that differs from
// what it was at the last look, so most of these end with that text.
const entries = [
  "7 | 4 Enter",
  "7 4 ArrowLeft | 1 | | Enter",
  "7 | 4 Backspace Tab",
  "7 | click",
  "7 | Escape",
  "7 | close",
  "7 behind close",
  "| Tab",
]

// Returns the draft that's saved, and the one that's a step of Undo before it.
async function enter([step, begin], moves) {
  const tab = await openAt(step)
  await begin(tab)
  for (const move of moves) {
    if (move === "close") return [await draftAfterClosing(tab)]
    if (move === "|") await lookAway(tab)
    else if (move === "behind") await tab.goBehind(spreadsheet)
    else if (move === "click") await tab.click("h1")
    else await tab.press(move)
  }

  const saved = await tab.draft()
  await tab.read(`document.querySelector("[aria-label=Undo]").click()`)
  const undone = await tab.draft()
  await tab.load()
  spare.push(tab)
  return [saved, undone]
}

for (const [name, field] of Object.entries(fields)) {
  test(`however an entry ends, it's the same without the looks: ${name}`, async () => {
    const expected = {}
    for (const entry of entries) {
      const moves = entry.split(" ")
      const unbroken = moves.filter(move => move !== "|" && move !== "behind")
      expected[unbroken] ??= await enter(field, unbroken)
      assert.deepEqual(await enter(field, moves), expected[unbroken], entry)
    }
  })
}
