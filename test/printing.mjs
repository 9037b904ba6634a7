#!/usr/bin/env node
// Prints the built page, and reads the sheets. A page test can't, since it isn't split into sheets.
import assert from "node:assert/strict";
import { withChromium } from "./printing/chromium.mjs";
import { printedLines } from "./printing/pdf.mjs";

const papers = { Letter: [8.5, 11], A4: [8.27, 11.69] };

const upTo = count => Array.from({ length: count }, (_, at) => at + 1);
const squeezed = text => text.toLowerCase().replace(/\s/g, "");

// Each study has its blank table's header, the cells that come in each row, and those that she adds.
const leaves = {
  name: "Leaves in trays",
  example: true,
  header: ["tray", "plant", "leaf", "temperature", "leaf_area"],
  rows: upTo(40).map(leaf => [Math.ceil(leaf / 10), Math.ceil(leaf / 5), leaf, leaf <= 20 ? "cool" : "warm"]),
  measured: at => [at % 7],
};

const classes = {
  name: "Uneven classes",
  example: true,
  header: ["class", "pupil", "teaching", "test_score"],
  rows: [24, 18, 22, 27, 15, 25]
    .flatMap((size, at) => Array(size).fill(at + 1))
    .map((room, at) => [room, at + 1, room <= 3 ? "lectures" : "projects"]),
  measured: at => [at % 7],
};

const patients = count => ({
  name: `${count} patients`,
  answers: { outcome: "days", scale: "time_to_event", levels: [{ many: "patients", total: `${count}` }] },
  header: ["patient", "medicine", "days", "event"],
  rows: upTo(count).map(patient => [patient, patient <= count / 2 ? "placebo" : "drug"]),
  measured: at => [at % 7, at % 2],
});

// With data, it has a second table, of the trays' means.
const trays = count => ({
  name: `${count} trays`,
  answers: {
    outcome: "height",
    scale: "amount",
    levels: [{ many: "trays", total: `${count}` }, { many: "plants", total: `${2 * count}` }],
  },
  header: ["tray", "plant", "medicine", "height"],
  rows: upTo(2 * count).map(plant => [Math.ceil(plant / 2), plant, plant <= count ? "placebo" : "drug"]),
  measured: at => [10 + Math.floor(at / 2) % 7 * 5],
  means: {
    header: ["tray", "medicine", "mean", "measurements"],
    rows: upTo(count).map(tray => [tray, tray <= count / 2 ? "placebo" : "drug", `${10 + (tray - 1) % 7 * 5}.0`, 2]),
  },
});

// A referred study's table has no tabs around it.
function referred(study) {
  return { ...study, name: `${study.name}, referred`, answers: { ...study.answers, complications: ["moved"] } };
}

function link(answers) {
  const whole = {
    stet_version: 2,
    has_nothing_outside: true,
    repeats: { kind: "once" },
    treatments: [{ name: "medicine", groups: ["placebo", "drug"], level: 0 }],
    ...answers,
  };

  return `/#study=${Buffer.from(JSON.stringify(whole)).toString("base64url")}`;
}

async function press(tab, label) {
  await tab.until(text => {
    const button = [...document.querySelectorAll("button:enabled")].find(it => it.textContent.trim() === text);
    button.click();
    return true;
  }, label);
}

async function load(tab, study) {
  const lines = [study.header, ...study.rows.map((row, at) => [...row, ...study.measured(at)])];
  await tab.until(text => {
    const field = document.querySelector("textarea");
    field.value = text;
    return field.dispatchEvent(new Event("input", { bubbles: true }));
  }, lines.join("\n"));
  await press(tab, "Load what’s pasted");
  await tab.until(() => document.querySelector(".findings"));
}

// Going down the sheets, there's the header, each row in turn, a gap, and then what follows. Nothing
// comes among the rows but the header, at the top of a sheet.
function expectTable(lines, header, rows, following) {
  let at = lines.findIndex(line => line.text === header.join(" "));
  assert(at >= 0, "the table has no header");
  for (const row of rows) {
    at += 1;
    if (lines[at].sheet > lines[at - 1].sheet && lines[at].text === header.join(" ")) at += 1;
    assert(lines[at].text === row.join(" "), `“${lines[at].text}” is where row “${row.join(" ")}” should be`);
  }

  // A row is about 22 points high, and hides whatever is behind it.
  const [last, next] = lines.slice(at);
  assert(next.sheet > last.sheet || last.height - next.height >= 20, `the last row touches “${next.text}”`);
  let rest = squeezed(lines.slice(at + 1).map(line => line.text).join(""));
  assert(rest.startsWith(squeezed(following[0])), `the last row is followed by “${next.text}”`);
  for (const text of following) {
    assert(rest.includes(squeezed(text)), `“${text}” isn’t in its place after the table`);
    rest = rest.slice(rest.indexOf(squeezed(text)));
  }
}

const textsOf = (tab, selector) =>
  tab.until(it => [...document.querySelectorAll(it)].map(found => found.textContent), selector);

async function check(open, study, isLoaded) {
  const tab = await open(study.example ? "/" : link(study.answers));
  if (study.example) await press(tab, study.name);
  await tab.until(text => document.querySelector(".row-count").textContent.startsWith(text), `${study.rows.length.toLocaleString("en")} rows`);
  if (isLoaded) await load(tab, study);
  const following = await textsOf(tab, ".instructions li, .your-data:not(.no-data) > :is(p, h2), .results > .hint");

  for (const [paper, size] of Object.entries(papers)) {
    const lines = printedLines(await tab.print(size));
    try {
      expectTable(lines, study.header, study.rows, following);
      if (isLoaded && study.means) expectTable(lines, study.means.header, study.means.rows, following.slice(-1));
    } catch (error) {
      console.error(`${study.name}${isLoaded ? ", with data" : ""}, on ${paper}: ${error.message}`);
      process.exitCode = 1;
    }
  }

  await tab.close();
}

await withChromium(process.env.SITE, async open => {
  for (const study of [leaves, classes, patients(200)]) {
    for (const isLoaded of [false, true]) await check(open, study, isLoaded);
  }

  // A sheet has about 30 rows, so both tables end at the top, middle and foot of one, and after many.
  for (const count of [4, 12, 14, 16, 24, 28, 30, 44, 58, 300]) await check(open, trays(count), true);
  for (const count of [28, 200]) await check(open, referred(patients(count)), true);
});
