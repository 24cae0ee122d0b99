#!/usr/bin/env node
// Prints a customer's sheet to a PDF, and reads all the text that the file holds.
import assert from "node:assert/strict"
import { readFileSync } from "node:fs"
import { squeeze, withPage } from "./chromium.mjs"

// File B, with all three of its customers moving to Growth.
function draft() {
  const request = JSON.parse(readFileSync("site/src/coded_approval.json", "utf8"))
  delete request.signature
  request.proposal.exceptions.B3 = { exempt: "Threatened to sue" }
  return request
}

async function open(page, request) {
  await page.run(text => {
    localStorage.clear()
    localStorage.setItem("request", text)
    document.body.replaceChildren()
    location.reload()
  }, JSON.stringify(request))
  await page.find("h1", "pro_2019")
}

async function printMoss(page) {
  await page.click(".customer-link", "Moss & Reed (B1)")
  const letter = await page.find("dialog .letter", "", it => it.textContent)
  const sheets = await page.print()
  const text = sheets.join("")
  for (const part of ["Moss & Reed (B1)", "$40 a month", "csv_exp, wh_out and Sandbox", letter]) {
    assert.ok(text.includes(squeeze(part)), `The PDF lacks "${part}".`)
  }

  for (const secret of ["Kiln", "Dune", "Threatened", "revenue"]) {
    assert.ok(!text.includes(secret), `The PDF holds "${secret}".`)
  }

  assert.ok(!sheets.includes(""), "The PDF has a blank sheet.")
  await page.click("dialog [aria-label=Close]")
  return sheets
}

await withPage(process.env.SITE, async page => {
  await open(page, draft())
  for (const tab of ["Dry run", "Customers", "Timeline", "Notices"]) {
    await page.click("[role=tab]", tab)
    await printMoss(page)
  }

  await page.click("[role=tab]", "Approval")
  await page.type(".approval [autocomplete=name]", "Ines")
  await page.click(".approval [type=checkbox]")
  await page.click(".approval button", "Approve")
  assert.equal((await printMoss(page)).length, 1)

  const record = (await page.print()).join("")
  for (const part of ["Moss & Reed (B1)", "Kiln Studio (B2)", "Dune Books (B3)", "Threatened", "revenue"]) {
    assert.ok(record.includes(squeeze(part)), `The record lacks "${part}".`)
  }
})
