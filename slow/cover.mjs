#!/usr/bin/env node
// Checks the cover in every solo at the other common sample rates, and at two odd ones. It takes
// several minutes:  stet build && SITE=site/tmp/site slow/cover.mjs
import { checkCover } from "../test/support/cover.mjs"

for (const rate of [17_777, 22_050, 24_000, 32_000, 44_100, 48_000, 50_000, 88_200, 96_000]) {
  await checkCover(rate)
}
