# Notes

## Open questions about the spec
- **Which historian?** The spec names no product or API, so the tool speaks a small JSON API of its
  own, which README.md gives. A real historian needs an adapter, or a change to src/historian.stet.
- **How long is the initial transient?** The spec doesn't say how to find its end. It's a length of
  time that the engineer gives, 60 s by default.
- **What is the required quality, and the minimum number of points?** R² of at least 0.99, and 10
  points, by default. R² is low for very clean water, whose line is almost level, so noise can get
  such a run refused.
- **What if the longest linear region falls?** An index can't be negative, so the run is refused. The
  tool doesn't fall back on a shorter region, since flow that speeds up suggests a leak.
- **Which reference conditions?** 20 °C and 200 kPa. The spec corrects only for temperature and
  pressure, so indexes from filters of different areas can't be compared.

## Rules that must always hold
1. A run's readings are used only if both its times and its volumes strictly increase.
2. Every index comes from the longest region after the transient that has enough points and fits a
   line well enough. A run with no such region is refused, with its reason.
3. No index is negative.
4. The historian never gets more queries in any window than its limit allows, counting retries and
   reruns.
5. Runs are processed oldest first, and each gets exactly one result, however often the backfill is
   stopped and rerun.
6. A good run is never recorded as refused just because the historian was busy or down.
