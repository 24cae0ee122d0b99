#!/usr/bin/env node
// Prints a customer's sheet to a PDF, and reads all the text that the file holds.
import assert from "node:assert/strict"
import { readFileSync } from "node:fs"
import { squeeze, withSite } from "./chromium.mjs"

// File B, with all three of its customers moving to Growth.
function draft() {
  const request = JSON.parse(readFileSync("site/src/coded_approval.json", "utf8"))
  delete request.signature
  request.proposal.exceptions.B3 = { exempt: "Threatened to sue" }
  return request
}

async function printMoss(page, paper) {
  await page.click(".customer-link", "Moss & Reed (B1)")
  const letter = await page.find("dialog .letter", "", it => it.textContent)

  // A disabled button is drawn last on its sheet, which may be in the middle of the letter.
  const sheets = (await page.print(paper)).map(text => text.replace(/Exempt$/, ""))
  const text = sheets.join("")
  for (const part of ["Moss & Reed (B1)", "$40 a month", "csv_exp, wh_out and Sandbox", letter]) {
    assert.ok(text.includes(squeeze(part)), `The PDF lacks "${part}".`)
  }

  for (const secret of ["Kiln", "Dune", "Threatened", "revenue"]) {
    assert.ok(!text.includes(secret), `The PDF holds "${secret}".`)
  }

  assert.ok(!sheets.includes(""), "The PDF has a blank sheet.")
  await page.click("dialog.customer [aria-label=Close]")
  return sheets
}

async function printsFromEachTab(open) {
  const page = await open(draft())
  for (const tab of ["Dry run", "Customers", "Timeline", "Notices"]) {
    await page.click("[role=tab]", tab)
    await printMoss(page)
  }

  await page.click("[role=tab]", "Approval")
  await page.type(".approval [autocomplete=name]", "Ines")
  await page.click(".approval [type=checkbox]")
  await page.click(".approval button", "Approve")
  assert.equal((await printMoss(page)).length, 1)

  const record = (await page.print()).join("")
  for (const part of ["Moss & Reed (B1)", "Kiln Studio (B2)", "Dune Books (B3)", "Threatened", "revenue"]) {
    assert.ok(record.includes(squeeze(part)), `The record lacks "${part}".`)
  }
}

// Whatever else the request or the screen has, a sheet prints as it would if nobody else existed.
async function printsAsIfAlone(open, isApproved) {
  const alone = draft(), crowded = draft()
  alone.roster.customers.length = 1
  alone.proposal.retiring.length = 1
  alone.proposal.exceptions = {}
  for (let i = 4; i <= 2000; i++) {
    crowded.roster.customers.push({ ...crowded.roster.customers[1], account: `B${i}`, renews_on: "2027-07-01" })
  }

  if (isApproved) alone.signature = crowded.signature = { name: "Ines", signed_on: "2027-03-01" }
  const expected = await printMoss(await open(alone))

  const page = await open(crowded)
  await page.find(".verdict-pill", isApproved ? "Approved" : "Ready to approve")
  for (const tab of ["Dry run", "Customers", "Timeline", "Notices", ...isApproved ? ["Approval"] : []]) {
    await page.click("[role=tab]", tab)
    assert.deepEqual(await printMoss(page), expected, `It differs over ${tab}.`)
  }

  // A file that's slow to read can bring up its question while a sheet is open.
  if (isApproved) return
  await page.find("[type=file]", "", field => {
    const chosen = new DataTransfer()
    const headings = "Account,Customer,Plan,Price,Seats,Billing,Renews,Guaranteed through,Features"
    chosen.items.add(new File([`${headings}\nC1,Acme,Pro,1,1,monthly,2027-03-31,,`], "c.csv"))
    field.files = chosen.files
    field.dispatchEvent(new Event("change", { bubbles: true }))
  })
  await page.find("dialog.confirm", "Threatened")
  assert.deepEqual(await printMoss(page), expected, "It differs under a question.")
}

// The paper's height changes a little at a time, so that its edge falls all along the letter's end.
async function printsWholeOnAnyPaper(open) {
  const request = draft()
  request.proposal.explanation = Array.from({ length: 20 }, (_, i) => `Reason ${i}.`).join("\n")
  const page = await open(request)
  const whole = (await printMoss(page)).join("")
  for (let paperHeight = 6; paperHeight < 9; paperHeight += 0.05) {
    const sheets = await printMoss(page, { paperHeight })
    assert.ok(sheets.length > 1 && sheets.join("") === whole, `It differs at ${paperHeight} inches.`)
  }
}

await withSite(process.env.SITE, async open => {
  await printsFromEachTab(open)
  await printsAsIfAlone(open, false)
  await printsAsIfAlone(open, true)
  await printsWholeOnAnyPaper(open)
})
