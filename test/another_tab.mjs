#!/usr/bin/env node
// A look at another tab never changes what the seller ends up entering.
import assert from "node:assert/strict"
import { after, test } from "node:test"
import { Tab, quit } from "./chromium.mjs"

after(quit)
const spreadsheet = await Tab.openBlank()

const first = await Tab.open()
await first.click("button", "Start over")
await first.click("[role=menuitem]", "A T-shirt")
const shirt = await first.draft()
await first.close()

async function lookAway(tab) {
  await tab.goBehind(spreadsheet)
  await tab.comeBack()
}

async function openAt(step) {
  const tab = await Tab.open(shirt)
  await tab.click(".step-name", step)
  return tab
}

// What's typed next replaces the field's text.
async function select(tab, label) {
  await tab.click(`input[aria-label="${label}"]`)
  await tab.read(`document.activeElement.select()`)
}

async function openAtMYellow() {
  const tab = await openAt("Variants")
  await tab.click("tr:has([aria-label='Select M · Yellow']) .price")
  return tab
}

// The text of the price that's given for just these choices.
function priceFor(saved, ...names) {
  const { options, answers } = JSON.parse(saved)
  const scope = options.choices.filter(it => names.includes(it.name)).map(it => it.id)
  return answers.all.find(it => it.field === "price" && `${it.scope}` === `${scope}`)?.text
}

// Closes the tab, and returns the draft that the page then opens with.
async function draftAfterClosing(tab) {
  await tab.close()
  const reopened = await Tab.open()
  const saved = await reopened.draft()
  await reopened.close()
  return saved
}

test("an entry in the grid carries on, and so does the next", async () => {
  const tab = await openAtMYellow()
  await tab.press(..."64")
  await lookAway(tab)
  await tab.press(...",90", "Enter", ..."65,90", "Enter")
  const saved = await draftAfterClosing(tab)
  assert.equal(priceFor(saved, "M", "Yellow"), "R$ 64,90")
  assert.equal(priceFor(saved, "M", "Green"), "R$ 65,90")
})

test("so does an answer", async () => {
  const tab = await openAt("Answers")
  await select(tab, "Price for GG")
  await tab.press(..."74")
  await lookAway(tab)
  await tab.press(...",90", "Enter")
  assert.equal(priceFor(await draftAfterClosing(tab), "GG"), "R$ 74,90")
})

test("so does a new choice's name", async () => {
  const tab = await openAt("Options")
  await select(tab, "New Color choices")
  await tab.press(..."Azul ")
  await lookAway(tab)
  await tab.press(..."marinho", "Enter")
  const names = JSON.parse(await draftAfterClosing(tab)).options.choices.map(it => it.name)
  assert.deepEqual(names.slice(4), ["Yellow", "Green", "Navy", "Azul marinho"])
})

test("an entry is saved if the page is closed from another tab", async () => {
  const tab = await openAtMYellow()
  await tab.press(..."64")
  await tab.goBehind(spreadsheet)
  assert.equal(priceFor(await draftAfterClosing(tab), "M", "Yellow"), "R$ 64,00")
})
