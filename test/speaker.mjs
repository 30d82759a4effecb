#!/usr/bin/env node
// Checks the sound that the built page puts out, which a page test can't hear.
import { runChecks } from "./run-checks.mjs";

await runChecks("speaker-checks.js");
