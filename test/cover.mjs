#!/usr/bin/env node
// Checks the cover in every solo at the lowest sample rate. slow/cover.mjs has the other rates.
import { checkCover } from "./support/cover.mjs"

await checkCover(16_000)
