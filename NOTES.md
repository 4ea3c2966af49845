# Notes

## Open questions about the spec
- **Where does the job history come from?** The spec doesn't say. The program reads a CSV export and never changes it.
- **What is "the same fault"?** Here it's any of the symptoms and codes that the mechanic typed. If a visit was found only by its symptoms, its codes count as that fault too, and the other way around. When in doubt, this counts a return and not a cure.
- **When did a fault come back?** The history only says when it was reported. A report at exactly the chosen distance is a failure. One beyond it isn't, though the driver may have put up with the fault for a while.
- **What if other work was done before the distance was up?** A later visit that doesn't report the fault doesn't change the verdict or share the credit. It's shown in the episode, so that the mechanic can judge.
- **What is a "similar vehicle"?** The mechanic picks a make, model and engine, and how closely other trucks have to match it.

## Rules that must always hold
1. A repair is only said to have held once that truck has covered the chosen distance without the fault.
2. If the fault came back within that distance, the repair failed, even if nothing was done at the return visit.
3. Held, failed and undecided add up to all attempts. No attempt is lost or counted twice.
4. Parts that were replaced together never get separate credit for the cure.
5. A repair that held at least as often as another, and failed less often, is never ranked below it.
6. No verdict comes from a history that was only partly understood, and the history is never changed.
