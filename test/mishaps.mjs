#!/usr/bin/env node
// Checks the built page when the browser won't copy or the window loses the focus, which a page
// test can't bring about.
import { runChecks } from "./run-checks.mjs";

await runChecks("mishaps-checks.js");
