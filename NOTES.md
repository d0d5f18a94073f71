# Notes

## Open questions about the spec
1. **Where do overdue files go?** The spec's sum has only months, held files and files beyond the horizon. To keep it exact, a file that fell due before this month counts in the forecast's first month, since its review still has to be staffed. `overdue` says how many of those there are.
2. **Where do files go whose trigger hasn't happened?** For the same reason they count as beyond the horizon. `awaiting_trigger` says how many of those there are.
3. **What does a revision that isn't retroactive cover?** It has an effective date, and leaves alone each file whose retention period began before that date. It takes over all the others.
4. **Is an agency a file's or a series'?** Here it's a file's, so several agencies can share a series.
5. **What does a hold freeze?** A held file isn't due, and can't be deleted or moved to another series. Its dates and agency can still be corrected. Its retention period keeps running, so it may be overdue as soon as the hold is lifted.
6. **May counts lag between an import and the overnight rebuild?** No, since stored counts "always" equal a recount. An import shows at once, and the rebuild counts its series again, ready for the morning.

## Rules that must always hold
1. A file falls due on the same day of the target month, or on that month's last day when that day doesn't exist.
2. A file under any hold is never counted as due, and can't be deleted or moved out from under the hold.
3. No file is lost or counted twice: for each series, the monthly counts plus held files plus files beyond the horizon equal its file count.
4. Stored counts always equal a full recount, including after a retroactive revision, or a hold that is placed or lifted.
5. A retroactive revision reaches every file of its series. Any other never moves the due date of a file whose retention period had already begun.
6. An import is saved whole or not at all.
