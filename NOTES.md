# Notes

## Open questions
- **Where do the volumes come from?** The logs have no flow meter. So the operator gives the open
  valve's flow, and makeup and evaporation are estimated from the balance of minerals.
- **What is the makeup of an hour with no blowdown?** The balance would say 0, which is false of a
  running tower. So makeup and evaporation are left empty. Cycles are still reported, since those
  are the hours in which minerals build up, and there's no ratio for them to exceed.
- **Does `cycles < 3 or blowdown_l > 400` match an hour with no cycles and 500 litres?** SPEC.md
  says that no condition that compares cycles matches it, so it doesn't. `cycles = null` isn't
  counted as a comparison, so that such hours can still be listed.
- **Whose hours?** They're UTC's. In a zone that's off by half an hour, they aren't the wall clock's.

## Rules that must always hold
1. When the valve stays open across hours, those hours' open seconds add up to exactly that time.
2. An hour's cycles are never more than its makeup divided by its blowdown, as they're printed.
3. An hour that lacks either conductivity has no cycles.
4. No condition that compares cycles lists an hour that has none.
5. Every hour from the first event to the last is there once, in time order until I sort them.
6. Sorting never loses or repeats an hour.
7. A line or a condition that can't be understood is reported, and never skipped.
