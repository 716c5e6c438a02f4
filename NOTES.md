# Notes

## Open questions
SPEC.md is silent on these. Each has the answer that the program gives today.

- **What is tested?** Somatic cells and bacteria, and every sample has both counts. Antibiotic residues aren't covered.
- **Is a farm without samples in good standing?** No. A new farm starts on warning, and so does one that goes unsampled for too long. Either is suspended if that warning runs out.
- **Who says that a farm is dry for the winter?** A manager does. It isn't inferred from missing pickups, since a suspended farm has none either.
- **Do several samples on one day make a run?** No. They come from one tank, so they count once, and only if all of them pass.
- **Do the samples that led to a suspension count after it?** No. A reinstated farm's averages start again from its run of passing samples.
- **May a manager backdate a policy or a dry period?** Yes, so that old records can be loaded. It changes the history just as a late result does.

## Rules that must always hold
1. The tanker is never sent to a farm that is suspended or dry.
2. A suspended farm returns only after the required run of passing samples.
3. Time without samples never counts as passing: a farm's standing only improves on a day when its milk was tested and passed.
4. A dry winter neither helps nor harms a farm. It comes back as it left.
5. Results and corrections give the same history in any order of arrival.
6. Every collected liter is reported under exactly one standing.
7. No pickup from a farm that turns out to have been suspended goes unreported.
