# Notes

## Open questions about the spec
- **Where do drivers start?** SPEC.md doesn't say. On the first morning of every run, each group takes a route with the fewest roads.
- **How many is "a few"?** One commuter in 50 each morning, and at least 3, unless `--per-morning` says otherwise.
- **What is the "most surprising pair"?** The town with every road open, beside the town without the road whose closure shortens the average trip most. If no road is to blame, it's the road in use that is missed least.
- **Traffic can settle in more than one way.** Each run finds one, which `--seed` can change. So a very small difference between two runs may be luck.

## Rules that must always hold
1. Every commuter follows exactly one connected route, from their home to their work, on open roads.
2. The number of cars on a road is the number of commuters whose routes use it.
3. Drivers switch one at a time, and each switch makes that driver's trip strictly shorter.
4. Traffic is called settled only when no driver can gain by switching alone.
5. A road is blamed only if the average trip is really shorter without it, and no other road in use does more harm.
6. A closure never looks good because it left somebody with no way to work.
7. The picture shows the same trip times as the report.
